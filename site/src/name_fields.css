.friend-name {
  width: 100%;
  min-width: 0;
  padding-inline: 0.25rem;
  background: none;
  box-shadow: none;
  font-weight: 700;
  text-overflow: ellipsis;
}

.friend-name:not(:hover, :focus) { border-color: transparent }

.renaming { flex: 1; grid-template-columns: auto minmax(0, 1fr); align-self: stretch; margin: 0 }
.renaming input { scroll-margin-top: 2.5rem }
.field-mark { pointer-events: none }

/* This takes no room, so nothing moves when it comes or goes. */
.refusal {
  position: absolute;
  z-index: 1;
  bottom: 100%;
  left: 2.5rem;
  margin: 0;
  padding: 0.2rem 0.6rem;
  border: 1px solid;
  border-radius: var(--radius);
  background: var(--panel);
}

form { display: grid; grid-template-columns: minmax(0, 18rem) max-content; align-items: center; gap: 0.5rem }

/* The line is kept while it's empty, so that nothing moves when a message comes or goes. */
.problem { min-height: 1lh }
form { margin-bottom: -0.5rem }
