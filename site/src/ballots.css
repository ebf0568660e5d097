.ballots { display: grid; grid-template-columns: repeat(auto-fill, minmax(8.75rem, 1fr)); gap: 0.9rem 0.6rem }

.ballot {
  position: relative;
  display: grid;
  grid-template: auto auto 1fr / minmax(0, 1fr);
  gap: 0.4rem;
  padding: 0.4rem 0.35rem;
  border-radius: 14px;
  background: var(--paper);
}

.head-count { color: var(--foreground); font-weight: 700 }
.door-button { align-self: end }

/* These take no room, so a card keeps its size when its friend steps out. */
.ballot.out { outline: 2px dashed var(--muted-foreground); outline-offset: -1px; background: none }

.out-mark {
  position: absolute;
  top: -0.5rem;
  left: 50%;
  translate: -50%;
  padding-inline: 0.5rem;
  border-radius: 1rem;
  background: var(--foreground);
  color: var(--panel);
  font-size: 0.75rem;
  font-weight: 700;
  line-height: 1.05rem;
  white-space: nowrap;
}

.owner { display: flex; align-items: center }
.owner > svg { flex: none; width: 1.7rem }

.invite {
  display: flex;
  flex-direction: column;
  align-items: center;
  justify-content: center;
  gap: 0.4rem;
  min-height: 5rem;
  border: 2px dashed var(--edge);
  border-radius: 14px;
  color: var(--muted-foreground);
}

.invite:enabled:hover { border-color: var(--primary); color: var(--primary-text) }
