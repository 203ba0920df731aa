#invitation {
  display: grid;
  grid-template-columns: 1fr auto;
  align-items: center;
  gap: 0 6px;
  padding: 6px 12px;
  border: 3px double #b79a5f;
  border-radius: 4px;
  background: #fffaf0;
  box-shadow: 0 4px 14px #0007;
}

p { grid-column: 1; margin: 0; font-size: 0.9rem; line-height: 1.25 }
.title { grid-column: 1 / -1; color: var(--primary); font-size: 0.95rem; font-weight: bold }
button { grid-area: 2 / 2 / span 2 }

/* The square is a long way down, and you choose an embassy there. */
@media (width < 1040px) {
  #invitation { position: sticky; top: 0; bottom: 64px; z-index: 3 }
}
