@import "stet/look";

@palette { color: #8c2332; gray: warm }

:root {
  --font-sans: "Iowan Old Style", "Palatino Linotype", Palatino, Georgia, "Liberation Serif", serif;
  --font-heading: var(--font-sans);
  --font-size: 16px;
  --radius: 5px;

  --ink: #33241f;
  --faded-ink: #6a5748;
  --paper: #faf3e1;
  --old-paper: #f0e4c6;
  --rule: #d8c59b;
  --gilt: #e6bb58;
  --baize: #1c3532;
  --wood: #5d3620;
  --good: #27633c;
  --doubt: #85560a;
  --bad: #a52424;
}

body {
  min-height: 100dvh;
  background: repeating-linear-gradient(90deg, transparent 0 26px, #ffffff07 26px 52px) var(--baize);
}

h3 {
  margin: 4px 0 0;
  border-bottom: 1px solid var(--rule);
  color: var(--faded-ink);
  font-size: 0.75rem;
  letter-spacing: 0.14em;
  text-transform: uppercase;
}

button:where(:not(.plain, .primary, .danger, .ghost, table *)) {
  border: 1px solid #b79a5f;
  color: var(--ink);
  background: #f3e2b5;

  &:where(:hover:enabled) { background: #ecd394 }
}

/* Every picture is drawn in the same pen. */
.inked {
  stroke: var(--ink);
  stroke-width: 1.4;
  stroke-linecap: round;
  stroke-linejoin: round;
}

@media (prefers-reduced-motion: reduce) {
  * { animation-duration: 0s !important; transition: none !important }
}

/* A picture, and beside it what you can do there. */
.two-sides { display: grid; grid-template-columns: minmax(0, 5fr) minmax(0, 7fr); gap: 14px 22px; align-items: start }
.two-sides .stack { --gap: 10px }

.note { margin: 0; padding: 6px 10px; border-left: 4px solid var(--rule); background: var(--old-paper) }
.note.good { border-color: var(--good); background: #e2ebd0 }
.note.doubtful { border-color: var(--doubt); background: #f9e5b0 }
.note.bad { border-color: var(--bad); background: #f6d9cd }

/* The secretary's advice, over an embassy's roof or in a celebration's forecast. */
.tag { border-radius: 7px; color: white; background: var(--bad); font-size: 0.85rem }
.tag.is-safe { background: var(--good) }
.tag.is-unsure { color: var(--ink); background: #f2c661 }

/* Whatever has the focus is kept clear of the invitation and the calendar, which don't scroll. */
@media (width < 1040px) {
  html { scroll-padding-block: 90px 70px }
}

@media (width < 760px) {
  .two-sides { grid-template-columns: minmax(0, 1fr) }
}
