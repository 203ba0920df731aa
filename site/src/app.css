/* The pictures grow with the width, so a short window gets a narrower page. */
.page { max-width: clamp(1120px, 178vh - 120px, 1640px); margin: auto; padding: 0 16px 12px; color: var(--ink); background: none }

/* Stet's own parts are printed on the same paper. */
.page { --background: var(--paper); --card: var(--paper); --popover: var(--paper); --border: var(--rule) }

.page > .note { margin-bottom: 12px }

main {
  display: grid;
  grid-template-columns: minmax(0, 1fr) 340px;
  grid-template-areas: "square desk" "cupboard desk";
  gap: 12px 14px;
}

.desk { grid-area: desk; display: flex; flex-direction: column; gap: 8px }

/* The desk takes its height from the square and the cupboard, and scrolls if it needs more. */
aside {
  flex: 1;
  display: flex;
  flex-direction: column;
  gap: 8px;
  contain: size;
  overflow-y: auto;
  padding: 16px 18px;
  border-radius: 4px;
  background: var(--paper);
  box-shadow: inset 0 0 40px #c9a55a44, 0 4px 14px #0007;
}

aside :global(h2) { margin: 0; font-size: 1.4rem }

footer { display: flex; justify-content: center; padding-top: 10px }
footer button { color: #f3d48a }
footer button:hover { background: #fff2 }

@media (width < 1040px) {
  .page { padding: 0 8px 76px }
  main { display: flex; flex-direction: column }
  .desk { display: contents }
  aside { contain: none }
}
