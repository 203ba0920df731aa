ul { margin: 0; padding: 0; list-style: none }
li, li p { margin: 0 }

.prospects :global(:is(th, td)) { height: auto; padding: 3px 4px; white-space: normal }
.tag { padding: 1px 6px; white-space: nowrap }

.reactions li { display: flex; align-items: center; gap: 10px; padding: 4px 0; line-height: 1.25 }
.reactions b { display: block; color: var(--good) }
.reactions .offended b { color: var(--bad) }
q { font-style: italic }

@media (width < 760px) {
  .presents, .prospects :global(:is(th, td)) { font-size: 0.92rem; line-height: 1.25 }
}
