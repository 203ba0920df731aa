.history { margin: 0; padding: 0; list-style: none }
li { position: relative; display: grid; grid-template-columns: 22px 1fr auto; align-items: center; gap: 0 10px; margin: 0; padding-bottom: 7px }

/* A thread runs from each holder's shield to the next one's. */
li:not(:last-child)::before { content: ""; position: absolute; inset: 24px auto -1px 10px; border-left: 2px solid #b79a5f }

small { color: var(--faded-ink) }
p { grid-column: 2 / -1; margin: 0; font-size: 0.9rem; line-height: 1.2 }
blockquote { grid-column: 2 / -1; margin: 3px 0 0; padding: 0 0 0 7px; border-left: 2px solid var(--rule); color: var(--faded-ink); font-size: 0.8rem; line-height: 1.25 }
.gap { color: var(--doubt); font-style: italic }
.unknown { height: 25px; border: 1px dashed var(--doubt); border-radius: 2px 2px 11px 11px; background: #f9e5b0; font-weight: bold; line-height: 21px; text-align: center }
