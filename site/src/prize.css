header { display: flex; align-items: center; gap: 1rem; padding: 0.8rem; border-radius: 8px; background: var(--panel); }
h2 { color: var(--gold); font-size: 1.1rem; }
#tally { color: var(--faint); font-size: 0.8rem; }

.stone {
  flex: none;
  width: 3.6rem;
  height: 2.6rem;
  border-radius: 55% 45% 50% 50% / 60% 55% 45% 40%;
  box-shadow: inset -5px -6px 0 #0002, inset 5px 5px 0 #fff4, 0 0 0 3px var(--gold), 0 0 18px #ffc93390;
  rotate: -12deg;
}

.stamps { display: grid; grid-template-columns: repeat(3, 1fr); gap: 0.3rem; margin: 0.5rem 0; padding: 0; }

.stamps li {
  display: block;
  margin: 0;
  padding: 0.25rem 0;
  border: 1px dashed;
  border-radius: 6px;
  color: var(--faint);
  font-size: 0.75rem;
  text-align: center;
}

.stamps .visited { padding: calc(0.25rem - 1px) 0; border-style: solid; border-width: 2px; background: var(--raised); color: var(--cream); }
.timeline { margin-top: 0.8rem; }
.picker { width: 100%; }
