.portrait { display: flex; align-items: center; gap: 14px }
.portrait span { flex: none; width: 120px; padding: 18px 8px 6px; border-radius: 60px 60px 4px 4px; background: radial-gradient(#6f8f80, var(--baize)) }
.portrait h2 { margin: 0 0 4px; line-height: 1.1 }
.portrait p { margin: 0; line-height: 1.3 }
