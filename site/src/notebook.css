.notebook {
  grid-area: 2 / 2 / 5 / 3;
  display: grid;
  grid-template: auto minmax(0, 1fr) / minmax(0, 1fr) auto;
  max-height: max(28rem, 100dvh - 4.8rem);
}

button { align-self: center; background: var(--raised); }
.leaf { grid-column: 1 / -1; min-height: 0; padding: 0.4rem 0 0; overflow-y: auto; scrollbar-width: thin; }

/* In a narrower card, a long label would wrap the name and move the buttons. */
.cards { display: grid; grid-template-columns: repeat(auto-fill, minmax(min(20rem, 100%), 1fr)); gap: 0.25rem; }

@media (max-width: 60rem) {
  .notebook { max-height: none; }
}

/* On a small phone, the tabs close up to leave room for the almanac. */
@media (max-width: 23rem) {
  .notebook :global([role="tablist"]) { gap: 0.6rem; }
  .notebook :global([role="tab"]) { font-size: 0.9rem; }
}
