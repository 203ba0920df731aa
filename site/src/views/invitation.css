#invitation {
  display: flex;
  align-items: center;
  gap: 10px;
  padding: 6px 12px;
  border: 3px double #b79a5f;
  border-radius: 4px;
  background: #fffaf0;
  box-shadow: 0 4px 14px #0007;
}

p { display: flex; flex: 1; flex-wrap: wrap; gap: 0 12px; margin: 0; font-size: 0.9rem; line-height: 1.25 }
b { width: 100%; color: var(--primary); font-size: 0.95rem }

/* The square is a long way down, and you choose an embassy there. */
@media (width < 1040px) {
  #invitation { position: sticky; top: 0; bottom: 64px; z-index: 3 }
}
