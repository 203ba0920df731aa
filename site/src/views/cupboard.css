#cupboard {
  grid-area: cupboard;
  padding: 0 12px 10px;
  border-radius: 10px 10px 4px 4px;
  background: linear-gradient(#7a492b, var(--wood) 30px);
  box-shadow: inset 0 2px #a06b41, 0 4px 14px #0007;
}

h2 {
  margin: 0;
  color: #f3d48a;
  font-size: 0.8rem;
  line-height: 28px;
  letter-spacing: 0.22em;
  text-align: center;
  text-transform: uppercase;
}

/* The boards are a background that repeats, so that each new row of treasures has one. */
.shelf {
  --figure: var(--piece-size, 100px);
  --row: calc(var(--figure) + 42px);
  display: flex;
  flex-wrap: wrap;
  justify-content: center;
  min-height: var(--row);
  border-radius: 3px;
  background: linear-gradient(#24140f, #4d2b24 calc(100% - 40px), #b07c4d 0 calc(100% - 33px), #80502f 0) 0 0 / 100% var(--row);
  box-shadow: inset 0 4px 16px #0009;
}

.shelf p { margin: auto; padding-bottom: 32px; color: #dcc6a5; font-style: italic }

.piece {
  position: relative;
  display: flex;
  flex-direction: column;
  align-items: center;
  justify-content: start;
  gap: 0;
  width: min(var(--figure) + 42px, 33.3%);
  height: var(--row);
  padding: 8px 5px 0;
}

.piece:hover { background: radial-gradient(closest-side, #ffe2a033, transparent) }
.piece[aria-pressed="true"] { background: radial-gradient(closest-side, #ffe2a0aa, transparent) }
.piece:focus-visible { outline: 2px solid var(--gilt); outline-offset: -2px }
.figure { width: var(--figure); transition: translate 0.2s; animation: arrive 0.6s }
.piece[aria-pressed="true"] .figure { translate: 0 -6px }

.label {
  display: flex;
  margin-block: auto;
  border-radius: 2px;
  color: var(--ink);
  background: var(--old-paper);
  font-size: 0.78rem;
  line-height: 1.05;
}

.ticket { padding: 2px 4px; text-align: center; white-space: normal }
.piece[aria-pressed="true"] .label { background: #ffd873 }

.doubt {
  display: grid;
  align-items: center;
  padding: 0 4px;
  border-radius: 2px 0 0 2px;
  background: #e9a92f;
  font-size: 0.9rem;
  font-weight: bold;
}

@keyframes arrive { from { opacity: 0; scale: 0.6 } }

@media (width < 640px) {
  #cupboard { --piece-size: 72px }
}
