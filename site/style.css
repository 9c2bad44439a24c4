@import "stet/look";

@palette { color: #1f9aa3 }

:root {
  --radius: 10px;
  --font-sans: ui-rounded, "Trebuchet MS", system-ui, sans-serif;
  --font-heading: Rockwell, "Roboto Slab", Georgia, serif;
  --night: #10262f;
  --panel: #193742;
  --raised: #26505d;
  --cream: #fff3d6;
  --faint: #a6c3c7;
  --aqua: #8ff0e0;
  --gold: #ffc933;
  --coral: #ff9c8a;
  color-scheme: dark;
}

/* The dialogs, fields and tables take their colors from these. */
:root, .game {
  --background: var(--night);
  --foreground: var(--cream);
  --card: var(--panel);
  --popover: var(--panel);
  --secondary: var(--raised);
  --muted-foreground: var(--faint);
  --border: var(--raised);
}

html, body { background: var(--night); }
h1, h2, p { margin: 0; }

/* The picture is as large as the window's height allows, with the notebook beside it. */
.game {
  --picture-width: max(34rem, (100dvh - 9rem) * 1200 / 760);
  display: grid;
  grid-template-columns: minmax(0, var(--picture-width)) 21.5rem;
  grid-template-rows: auto auto auto 1fr;
  justify-content: center;
  align-content: start;
  gap: 0.6rem 0.9rem;
  padding: 0.6rem 1rem;
  background: var(--night);
  color: var(--cream);
}

@media (max-width: 60rem) {
  .game { display: flex; flex-direction: column; padding: 0.5rem; }
}

/* A pair's grudges float over the cards, and mustn't blend in with them. */
.grudge-list { --popover: var(--night); --border: var(--coral); }

/* Events down a thread, where each has a knot in its own color. */
.timeline { margin: 0.4rem 0 0 0.5rem; padding: 0; list-style: none; }
.timeline p { color: var(--cream); line-height: 1.3; }
.timeline small { color: var(--faint); }

.timeline li:not(:empty) {
  position: relative;
  margin: 0;
  padding: 0 0 0.5rem 1rem;
  border-left: 2px solid var(--raised);
  color: #55808c;
}

.timeline li:not(:empty)::before {
  content: "";
  position: absolute;
  top: 0.2rem;
  left: -7px;
  width: 12px;
  height: 12px;
  border-radius: 50%;
  background: currentColor;
}

/* Announcements hang in the sky, clear of the nests and the buttons. */
@media (min-width: 60rem) {
  .toasts { --toasts-inset: 4.5rem auto auto max(1.6rem, 50vw - 79dvh - 3.4rem); }
}
