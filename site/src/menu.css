/* An entry's width doesn't depend on its name, so no cross slides under the pointer at a rename. */
.dinners {
  display: grid;
  grid-template-columns: repeat(auto-fill, minmax(min(16rem, 100%), 1fr));
  gap: 0.35rem;
  margin: 0;
  padding: 0;
  list-style: none;
}

.dinners li {
  position: relative;
  display: flex;
  align-items: center;
  gap: 0.75rem;
  min-height: 3rem;
  margin: 0;
  padding-inline: 0.5rem;
  border: 1px solid var(--edge);
  border-radius: 14px;
}

.dinners .icon { flex: none; border-radius: 50% }

.rename {
  display: flex;
  flex: 1;
  align-items: center;
  align-self: stretch;
  gap: 0.2rem;
  min-width: 0;
  padding-block: 0.2rem;
  cursor: pointer;
}

.rename button { flex: none; padding-inline: 0.4rem; color: var(--muted-foreground); scroll-margin-block: 1rem }
.renaming { flex: 1; grid-template-columns: auto minmax(0, 1fr); align-self: stretch; margin: 0 }
.renaming input { scroll-margin-top: 2.5rem }
.field-mark { pointer-events: none }

/* This takes no room, so nothing moves when it comes or goes. */
.refusal {
  position: absolute;
  z-index: 1;
  bottom: 100%;
  left: 2.5rem;
  margin: 0;
  padding: 0.2rem 0.6rem;
  border: 1px solid;
  border-radius: var(--radius);
  background: var(--panel);
}

form { display: grid; grid-template-columns: minmax(0, 18rem) max-content; align-items: center; gap: 0.5rem }

/* The line is kept while it's empty, so that nothing moves when a message comes or goes. */
.problem { min-height: 1lh }
form { margin-bottom: -0.5rem }

h3 { font-family: var(--font-heading); font-size: 1.15rem }
