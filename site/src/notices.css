.paused {
  position: absolute;
  top: 0.6rem;
  left: 0.6rem;
  padding: 0.15rem 0.9rem;
  border-radius: 1rem;
  background: var(--night);
  font-weight: 700;
  pointer-events: none;
}

/* A notice floats on the pool, where it hides neither the park nor the nests. If it reaches past the
   picture, it covers whatever is there. */
.notice {
  position: absolute;
  z-index: 1;
  top: 39%;
  left: 50%;
  translate: -50% -50%;
  display: flex;
  align-items: center;
  gap: 1rem;
  width: min(42rem, 92%);
  padding: 0.8rem 1.1rem;
  border-radius: 14px;
  background: var(--cream);
  color: var(--night);
  box-shadow: 0 6px 24px #10262f60;
  anchor-name: --notice;
}

/* The review hangs under the sign, whose letters have just been lit. */
.year-end { top: 25.5%; translate: -50% 0; flex-wrap: wrap; gap: 0.4rem 0.6rem; width: min(60rem, 98%); }
.year-end small { color: inherit; }

.notice h2 { margin-bottom: 0.2rem; font-size: 1.15rem; }
.notice button { flex: none; background: #c23f35; color: white; font-weight: 700; }
.notice [role="alert"] { color: #a52d24; font-weight: 700; }

/* Toasts hang from a notice, so that they can't cover it. */
:global(.game:has(.notice) .toasts) {
  position: absolute;
  position-anchor: --notice;
  --toasts-inset: anchor(bottom) auto auto anchor(left);
}

/* On a phone it lies over the foot of the window, so that its coming and going moves no button. */
@media (max-width: 48rem) {
  .notice {
    position: fixed;
    inset: auto 0.5rem 0.25rem;
    translate: none;
    flex-wrap: wrap;
    width: auto;
    max-height: min(var(--notice-room), 100dvh - 0.5rem);
    overflow-y: auto;
  }

  .year-end { gap: 0.4rem; padding: 0.5rem 0.7rem; font-size: 0.875rem; }
  .year-end small { flex: 1; line-height: 1.3; }

  /* The page can be scrolled until all of it has been clear of the notice. */
  :global(html:has(.notice)) { --notice-room: 20rem; scroll-padding-bottom: var(--notice-room); }
  :global(html:has(.notice .save-failure)) { --notice-room: max(20rem, 70dvh); }
  :global(html:has(.notice.year-end)) { --notice-room: 70dvh; }
  :global(.game:has(.notice)) { padding-bottom: calc(var(--notice-room) + 0.5rem); }

  /* There, toasts stand on it. */
  :global(.game:has(.notice) .toasts) {
    position: fixed;
    --toasts-inset: auto auto calc(anchor(top) + 0.5rem) anchor(left);
  }
}
