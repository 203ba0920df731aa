/* The pictures grow with the width, so a short window gets a narrower page. */
.page { max-width: clamp(1120px, 178vh, 1640px); margin: auto; padding: 0 16px 12px; color: var(--ink); background: none }

main {
  display: grid;
  grid-template-columns: minmax(0, 1fr) 340px;
  gap: 12px 14px;
}

main > :global(section) { grid-column: 1 }

@media (width < 1040px) {
  .page { padding-inline: 8px }
  main { grid-template-columns: minmax(0, 1fr) }
}
