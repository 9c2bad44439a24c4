article {
  display: grid;
  align-content: start;
  gap: 0.2rem;
  padding: 0.35rem 0.5rem;
  border-left: 5px solid;
  border-radius: 8px;
  background: var(--panel);
}

header { display: flex; align-items: center; gap: 0.5rem; }
h2 { flex: 1; font-size: 0.95rem; }
p { color: var(--faint); font-size: 0.78rem; line-height: 1.35; }

.prospect { font-size: 0.82rem; font-weight: 700; }
.prospect.good { color: var(--aqua); }
.prospect.wet { color: #86a8ff; }
.prospect.idle { color: #aaa; }
.prospect.low, .grudges { color: var(--coral); }
.young { color: var(--cream); }
.outlook { text-decoration: underline dotted; cursor: help; }
.toss { min-height: 1.7rem; gap: 0.15rem; padding: 0 0.5rem; background: var(--raised); }
.partners { display: grid; grid-template-columns: 1fr 1fr; gap: 0.3rem; }

.partner {
  position: relative;
  display: flex;
  align-items: center;
  gap: 0.25rem;
  min-height: 1.7rem;
  padding: 0 0.3rem 3px;
  overflow: hidden;
  border-radius: 6px;
  background: var(--raised);
  font-size: 0.75rem;
}

.partner:hover, .toss:hover { background: #346a7a; }
.belly { position: absolute; bottom: 0; left: 0; height: 3px; background: var(--aqua); }
.belly.low { background: var(--coral); }

@media (pointer: coarse) {
  .toss, .partner { min-height: 2.4rem; }
}

/* A card keeps room for its longest warning and grudges, so that neither can push a button away. */
.troubles { position: relative; }
.troubles, .troubles p { font-size: 0.75rem; line-height: 1.2; }
.troubles::before, .troubles::after { display: block; visibility: hidden; }
.troubles::before { content: attr(data-longest-stakes); }
.troubles::after { content: attr(data-longest-grudges); }
.troubles div { position: absolute; inset: 0 0 auto; }

.troubles::before, .stakes { padding: 0 0 0.15rem 1.3rem; }
.stakes { color: var(--gold); }
.stakes span { position: absolute; left: 0; font-size: 1rem; }
