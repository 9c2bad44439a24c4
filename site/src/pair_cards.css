article {
  display: grid;
  align-content: start;
  gap: 0.125rem;
  padding: 0.2rem 0.5rem 0.25rem;
  border-left: 5px solid;
  border-radius: 8px;
  background: var(--panel);
}

header { display: flex; align-items: center; gap: 0.5rem; }
h2 { flex: 1; font-size: 0.95rem; }
p { color: var(--faint); font-size: 0.78rem; line-height: 1.35; }

.prospect { font-size: 0.82rem; font-weight: 700; }
.prospect.good { color: var(--aqua); }
.prospect.wet { color: #86a8ff; }
.prospect.idle { color: #aaa; }
.prospect.low { color: var(--coral); }
.young { color: var(--cream); }
.outlook { text-decoration: underline dotted; cursor: help; }
.toss { min-height: 1.7rem; gap: 0.15rem; padding: 0 0.5rem; background: var(--raised); }
.partners { display: grid; grid-template-columns: 1fr 1fr; gap: 0.3rem; }

.partner {
  position: relative;
  display: flex;
  align-items: center;
  gap: 0.25rem;
  min-height: 1.7rem;
  padding: 0 0.3rem 3px;
  overflow: hidden;
  border-radius: 6px;
  background: var(--raised);
  font-size: 0.75rem;
}

.partner:hover, .toss:hover { background: #346a7a; }
.belly { position: absolute; bottom: 0; left: 0; height: 3px; background: var(--aqua); }
.belly.low { background: var(--coral); }

.family { display: flex; align-items: center; justify-content: space-between; white-space: nowrap; }

/* It's the same size whatever it says. */
.grudges {
  flex: none;
  width: 5rem;
  min-height: 1.1rem;
  padding: 0;
  border-radius: 6px;
  color: var(--faint);
  font-size: 0.75rem;
  line-height: 1.2;
  text-align: center;
}

.grudges.held { background: var(--raised); color: var(--coral); font-weight: 700; }
.resentment { color: var(--cream); font-size: 0.875rem; }
.resentment + .resentment { margin-top: 0.4rem; }

/* A thumb gets larger buttons, except where the notebook is beside the picture and has no room. */
@media (pointer: coarse) and ((max-width: 60rem) or (min-height: 64rem)) {
  article { gap: 0.2rem; padding-block: 0.35rem; }
  .toss, .partner, .grudges { min-height: 2.4rem; }
}

/* A small phone has just room for "Duchess gathering", and for "Splash Zone" on one line. */
@media (max-width: 23rem) {
  h2 { font-size: 0.875rem; }
  .prospect { font-size: 0.75rem; }
  .partner { gap: 0.15rem; padding-inline: 0.1rem; font-size: 0.7rem; }
}

/* A card keeps room for its longest warning, so that none can push a button away. The class isn't
   just .warning, which Stet's look would color. */
.warning-room { position: relative; }
.warning-room::before { display: block; content: attr(data-longest); visibility: hidden; }
.warning-room::before, .nest-warning { padding-left: 1.15rem; font-size: 0.75rem; line-height: 1.2; }
.nest-warning { position: absolute; inset: 0 0 auto; color: var(--gold); }
.nest-warning span { position: absolute; left: 0; font-size: 0.875rem; line-height: 1; }
