@import "stet/look";

@palette { color: #c8401f; gray: warm }

:root {
  --font-heading: "Iowan Old Style", "Palatino Linotype", Georgia, serif;
  --radius: 10px;
  --paper: light-dark(#fbf4e6, #191613);
  --panel: light-dark(#fffdf8, #25201b);
  --edge: light-dark(#e8dcc4, #3d352c);
  --secondary: light-dark(#f3e9d4, #342c26);
  --gold: #ffc933;

  /* The dinners' colors are light in both modes, so the text on them is always this dark. */
  --ink: #2b1d14;
}

.dish-0 { --dish: #ff9478 }
.dish-1 { --dish: #ffd05b }
.dish-2 { --dish: #7fd6ff }
.dish-3 { --dish: #d6adff }
.dish-4 { --dish: #a3e27c }
.dish-5 { --dish: #ffa9d2 }
.dish-6 { --dish: #6fe8d0 }

@media (prefers-reduced-motion: no-preference) { html { scroll-behavior: smooth } }

body { background: var(--paper) }
h1 { font-size: clamp(2rem, 4vw, 2.75rem); line-height: 1.1 }
h1 em { color: var(--primary-text) }
h2 { font-family: var(--font-heading); font-size: 1.5rem }
#answer { scroll-margin: 0.5rem }
#answer:focus-visible { border-radius: 4px; outline: 2px solid var(--primary); outline-offset: 2px }

.page { max-width: 82rem; margin-inline: auto; padding: 1.25rem clamp(0.75rem, 3vw, 2rem) 3rem }

.masthead {
  display: flex;
  flex-wrap: wrap;
  align-items: center;
  justify-content: space-between;
  gap: 0.75rem 2rem;
  margin-bottom: 1.25rem;
}

main { display: grid; grid-template-columns: minmax(0, 1fr); gap: 1.5rem 2rem; align-items: start }
.poolside { display: grid; gap: 0.75rem; padding-top: 1rem }
.poolside h2 { text-align: center }

/* The pool stays in view, so that its arrows can be seen to turn as the rankings are changed. */
@media (min-width: 62rem) {
  main { grid-template-columns: minmax(0, 4fr) minmax(0, 5fr) }
  .poolside { position: sticky; top: 0 }
}

.panels { display: grid; grid-template-columns: minmax(0, 1fr); gap: 1.25rem }

.panel > header { display: flex; align-items: start; justify-content: space-between; gap: 0.5rem }
.panel > p { margin: 0 }

.panel {
  display: grid;
  grid-template-columns: minmax(0, 1fr);
  gap: 0.75rem;
  padding: 1rem clamp(0.75rem, 2vw, 1.25rem);
  border: 1px solid var(--edge);
  border-radius: 18px;
  background: var(--panel);
  outline: none;
  overflow-wrap: anywhere;
  scroll-margin: 0.5rem;
}
