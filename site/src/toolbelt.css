.toolbelt { grid-column: 1; display: flex; flex-wrap: wrap; align-items: center; gap: 0.4rem 0.9rem; }
.tools { display: flex; gap: 0.4rem; }

button { min-height: 2.75rem; background: var(--raised); color: var(--cream); font-weight: 700; }
button[aria-pressed="true"] { background: var(--gold); color: var(--night); }
b { min-width: 1.7rem; border-radius: 1rem; background: #0003; font-variant-numeric: tabular-nums; }

p { flex: 1 1 14rem; display: flex; align-items: center; min-height: 2.75rem; color: var(--faint); }
.complaint { color: var(--coral); font-weight: 700; }

@media (max-width: 30rem) {
  .tools, button { flex: auto; }
  button { padding-inline: 0.4rem; }
}
