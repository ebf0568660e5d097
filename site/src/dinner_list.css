/* A row is just its dinner's tag, with the handle laid over the tag's end. */
.dinner-list { gap: 0.3rem }
.dinner-list.down { grid-template-columns: minmax(0, 1fr) }

.dinner-list :global(.sortable-row) {
  position: relative;
  min-width: 0;
  max-width: 100%;
  padding: 0;
  border: 0;
  border-radius: 1rem;
}

.dinner-list :global(.sortable-row .tag) { flex: 1; padding: 0.3em 1.4rem 0.3em 0.3em }

.dinner-list :global(.sortable-handle) {
  position: absolute;
  inset: 0 0 0 auto;
  z-index: 1;
  width: 26px;
  min-width: 0;
  height: 28px;
  min-height: 0;
  margin: auto 0;
  padding: 5px 7px;
  border-radius: 5px;
  background-color: transparent;
  color: #2b1d1477;
}

@media (pointer: coarse) {
  .dinner-list :global(.sortable-row .tag) { padding-block: 0.55em }
}
