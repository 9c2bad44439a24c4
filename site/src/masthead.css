.masthead {
  grid-column: 1 / -1;
  display: flex;
  flex-wrap: wrap;
  align-items: center;
  justify-content: space-between;
  gap: 0.25rem 0.5rem;
}

h1 { font-size: 1.7rem; line-height: 1.05; color: var(--gold); }
h1 small { font-size: 1.05rem; color: var(--cream); }

.controls { display: flex; gap: 0.2rem; }
.play { width: 5.6rem; padding-inline: 0; background: var(--raised); color: var(--cream); }
.controls [aria-pressed="true"] { background: var(--aqua); color: var(--night); }

.forecast { display: flex; align-items: end; gap: 0.75rem; }
.forecast p { display: grid; min-width: 8.5rem; text-align: end; line-height: 1.3; }
.forecast span { color: var(--aqua); font-variant-numeric: tabular-nums; }
.forecast ol { display: flex; align-items: end; gap: 3px; height: 44px; margin: 0; padding: 0; }

.forecast li {
  position: relative;
  display: block;
  width: 1.6rem;
  margin: 0;
  border-radius: 10px 3px 0 0;
  background: #1b7483;
  font-size: 0.75rem;
  font-weight: 700;
  line-height: 1.5;
  text-align: center;
}

/* A wave's difference from the plan hangs at the foot of its bar, where it takes no room. */
.forecast small {
  position: absolute;
  inset: auto 0 -7px;
  border-radius: 4px;
  background: var(--gold);
  color: var(--night);
  font-size: 11px;
  font-weight: 700;
  line-height: 13px;
  letter-spacing: -0.06em;
  white-space: nowrap;
}

.forecast .past { background: var(--panel); color: var(--faint); font-weight: 400; }
.forecast [aria-current="true"] { background: var(--aqua); color: var(--night); }

@media (max-width: 66rem) {
  h1 { font-size: 1.3rem; }
  h1 small { display: block; font-size: 0.7rem; }
}

@media (max-width: 48rem) {
  .forecast { order: 1; width: 100%; justify-content: space-between; }
  .forecast p { flex: none; min-width: 8rem; font-size: 0.8rem; text-align: start; }
  .forecast ol { min-width: 0; }
  .controls { gap: 0; }
}
