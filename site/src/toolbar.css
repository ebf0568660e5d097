/* On a phone, the buttons give up their spare width to stay in one row. */
@media (max-width: 30rem) {
  .toolbar { --gap: 0.25rem }
  .toolbar > :global(button:not(.icon)) { padding-inline: 0.45rem }
}
