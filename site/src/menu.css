/* An entry's width doesn't depend on its name, so no cross slides under the pointer at a rename. */
.dinners {
  display: grid;
  grid-template-columns: repeat(auto-fill, minmax(min(16rem, 100%), 1fr));
  gap: 0.35rem;
  margin: 0;
  padding: 0;
  list-style: none;
}

.dinners li {
  position: relative;
  display: flex;
  align-items: center;
  gap: 0.75rem;
  min-height: 3rem;
  margin: 0;
  padding-inline: 0.5rem;
  border: 1px solid var(--edge);
  border-radius: 14px;
}

.dinners .icon { flex: none; border-radius: 50% }

.rename {
  display: flex;
  flex: 1;
  align-items: center;
  align-self: stretch;
  gap: 0.2rem;
  min-width: 0;
  padding-block: 0.2rem;
  cursor: pointer;
}

.rename button { flex: none; padding-inline: 0.4rem; color: var(--muted-foreground); scroll-margin-block: 1rem }

h3 { font-family: var(--font-heading); font-size: 1.15rem }
