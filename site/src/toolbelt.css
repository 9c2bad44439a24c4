.toolbelt {
  container-type: inline-size;
  grid-column: 1;
  display: flex;
  flex-wrap: wrap;
  align-items: center;
  gap: 0.25rem 0.9rem;
}

.tools { display: flex; gap: 0.4rem; }

button { min-height: 2.75rem; background: var(--raised); color: var(--cream); font-weight: 700; }
button[aria-pressed="true"] { background: var(--gold); color: var(--night); }
b { min-width: 1.7rem; border-radius: 1rem; background: #0003; font-variant-numeric: tabular-nums; }

.valve { flex: 1 1 22rem; display: flex; align-items: center; gap: 0.6rem; }
.valve button { flex: none; background: #c23f35; color: white; }
.valve.refused button, .take-back.refused { background: var(--panel); color: var(--faint); }

/* The offer is as high as its button whatever it says, so that it moves nothing. */
#offer { display: flex; align-items: center; height: 2.75rem; font-size: 0.8rem; line-height: 1.15; }

/* And there's always room for the longest hint. */
.advice { position: relative; flex-basis: 100%; color: var(--faint); font-size: 0.875rem; line-height: 1.3; }
.advice::before { content: attr(data-longest); visibility: hidden; }
.advice p { position: absolute; inset: 0; }
.advice .complaint { color: var(--coral); font-weight: 700; }

/* In a short window, a second row would push the hint out of sight. */
@container (45rem <= width <= 55rem) {
  button { padding-inline: 0.5rem; }
  button :global(svg) { display: none; }
  .valve { flex-basis: 19rem; }
}

@media (max-width: 30rem) {
  .tools, button { flex: auto; }
  button { padding-inline: 0.4rem; }

  /* There's room for three digits, since a wider count would move the other tools. */
  #pebbles { min-width: 2.2rem; }

  /* Take back and the valve share a row, with the offer under them. */
  .valve { display: contents; }
  .valve button { flex: auto; }
  #offer { flex-basis: 100%; height: 2.3em; }
}

/* On a small phone, the three tools fit on one row only without their icons. */
@container (width < 23rem) {
  .tools :global(svg) { display: none; }
}
