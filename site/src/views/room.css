/* A room hangs from the top, so that its buttons stay put when its contents grow. */
.room {
  --piece-size: 70px;
  width: min(940px, 100vw - 16px);
  max-width: none;
  max-height: 94dvh;
  margin: 3dvh auto auto;
  padding: 14px clamp(12px, 2vw, 24px) 20px;
  border: 3px solid var(--gilt);
  color: var(--ink);
  background: var(--paper);
}

header { display: flex; flex-wrap: nowrap; align-items: center; gap: 12px; margin: 0 0 10px }
h2 { margin: 0; font-size: clamp(1.1rem, 3vw, 1.45rem) }
.purse { margin-left: auto; color: var(--faded-ink); white-space: nowrap }
