.narration {
  display: grid;
  place-items: center;
  font-family: var(--font-heading);
  font-size: 1.15rem;
  line-height: 1.3;
  text-align: center;
  text-wrap: balance;
}

.desk { display: flex; flex-wrap: wrap; align-items: center; justify-content: center; gap: 0.75rem }
.controls { display: flex; gap: 0.35rem }
.controls .primary { width: 6.25rem }

.minutes {
  display: flex;
  flex: auto;
  flex-wrap: wrap;
  gap: 0.35rem;
  margin: 0;
  padding: 0;
  list-style: none;
}

.minutes li { flex: auto; width: 4.75rem; min-width: max-content; margin: 0 }
.minutes.roomy li { width: 6rem }

.minutes button {
  display: grid;
  grid-template-columns: 1fr;
  justify-items: center;
  gap: 0;
  width: 100%;
  padding: 0.2rem 0;
  border: 2px solid transparent;
  border-radius: var(--radius);
  background: var(--paper);
}

.minutes button[aria-current] { border-color: var(--primary) }
.minutes small { color: var(--muted-foreground) }
.result { font-size: 0.85rem; font-weight: 700; white-space: nowrap; word-spacing: -0.05em }

/* There's room for the longest line, so that the buttons below it don't move between presses. */
.narration { min-height: 2.6em }
@media (max-width: 30rem) { .narration { min-height: 3.9em } }
