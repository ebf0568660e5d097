.dinners { display: flex; flex-wrap: wrap; gap: 0.35rem; margin: 0; padding: 0; list-style: none }

.dinners li {
  display: flex;
  align-items: center;
  max-width: 100%;
  margin: 0;
  padding-left: 0.15rem;
  border: 1px solid var(--edge);
  border-radius: 2rem;
}

.dinners button { border-radius: 50% }
form { display: grid; grid-template-columns: minmax(0, 18rem) max-content; align-items: center; gap: 0.5rem }

/* The line is kept while it's empty, so that nothing moves when a message comes or goes. */
.problem { min-height: 1lh }
form { margin-bottom: -0.5rem }

h3 { font-family: var(--font-heading); font-size: 1.15rem }
