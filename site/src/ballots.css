.ballots { display: grid; grid-template-columns: repeat(auto-fill, minmax(8.75rem, 1fr)); gap: 0.6rem }

.ballot {
  display: grid;
  grid-template-columns: minmax(0, 1fr);
  align-content: start;
  gap: 0.4rem;
  padding: 0.4rem 0.35rem;
  border-radius: 14px;
  background: var(--paper);
}

.owner { display: flex; align-items: center }
.owner > svg { flex: none; width: 1.7rem }

.owner input {
  width: 100%;
  min-width: 0;
  padding-inline: 0.25rem;
  background: none;
  box-shadow: none;
  font-weight: 700;
  text-overflow: ellipsis;
}

.owner input:not(:hover, :focus) { border-color: transparent }

.invite {
  display: flex;
  flex-direction: column;
  align-items: center;
  justify-content: center;
  gap: 0.4rem;
  min-height: 5rem;
  border: 2px dashed var(--edge);
  border-radius: 14px;
  color: var(--muted-foreground);
}

.invite:enabled:hover { border-color: var(--primary); color: var(--primary-text) }
