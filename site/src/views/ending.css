main { display: grid; grid-template-columns: minmax(0, 1fr); gap: 14px; max-width: 1100px; margin: auto; padding: 24px clamp(12px, 3vw, 36px); border: 3px solid var(--gilt); border-radius: 6px; background: var(--paper) }
h2 { margin: 0; color: var(--primary); font-size: 2.4rem; line-height: 1; text-align: center }
.letter { margin: 0; font-size: 1.15rem; text-align: center }
q { font-style: italic }

.farewell { display: grid; grid-template-columns: repeat(8, 1fr); margin: 0; padding: 0; list-style: none }
.farewell li { display: grid; margin: 0; text-align: center }
.farewell svg { width: 100%; border-bottom: 8px solid var(--primary) }

.last-post h3 { margin-bottom: 6px }

.celebrations { margin: 0; padding: 0; list-style: none }
.celebrations li { display: flex; align-items: center; gap: 10px; margin: 0; padding: 3px 0; line-height: 1.25 }
.celebrations p { margin: 0 }

.accounts, .vases { display: grid; grid-template-columns: repeat(auto-fit, minmax(min(290px, 100%), 1fr)); gap: 20px 36px }
.accounts { align-items: center }
.stats { grid-template-columns: repeat(3, auto) }
.vases { align-items: start }

@media (width < 760px) {
  .farewell { grid-template-columns: repeat(4, minmax(0, 1fr)); font-size: 0.85rem }
}
