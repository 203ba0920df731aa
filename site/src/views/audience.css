figure { margin: 0; overflow: hidden; border: 1px solid var(--ink); border-radius: 4px }
figcaption { display: grid; align-content: center; min-height: 5.6rem; margin: 0; padding: 6px 14px; border-top: 1px solid var(--ink); color: var(--ink); background: #fffaf0; text-align: center }
q { font-size: 1.12rem; font-style: italic; line-height: 1.3 }
figcaption small { color: var(--faded-ink); font-size: 0.72rem; letter-spacing: 0.14em; text-transform: uppercase }

.tastes { display: grid; grid-template-columns: auto 1fr; gap: 0 12px; margin: 0 }
.tastes dt { color: var(--faded-ink) }
.tastes dd { margin: 0 }

.outcome { padding: 14px; font-size: 1.15rem }

/* On a phone the envoy is smaller, so that the bow and the buttons fit on one screen. */
@media (width < 760px) {
  figure { display: grid; grid-template-columns: 1fr 1fr; align-items: center; background: #fffaf0 }
  figcaption { padding: 4px 8px; border: 0 }
  q, .tastes, .tastes dt { font-size: 0.92rem; line-height: 1.25 }
}
