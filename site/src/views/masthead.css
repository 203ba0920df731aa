header { display: grid; grid-template-columns: 1fr auto 340px; gap: 6px 14px; align-items: center; padding: 10px 0; color: var(--paper) }
h1 { margin: 0; color: #f3d48a; font-size: 1.7rem; font-style: italic; font-weight: normal; line-height: 1.1 }

dl { display: flex; gap: 0; margin: 0 }
dl div { padding: 0 20px; border-right: 1px solid #fff3; text-align: center }
dt, small { display: block; color: #bfd0c4; font-size: 0.7rem; letter-spacing: 0.14em; text-transform: uppercase }
dd, b { margin: 0; font-size: 1.3rem; font-weight: bold; line-height: 1.2 }

.calendar { display: flex; align-items: center; justify-content: space-between; gap: 10px }
.calendar p { margin: 0; text-align: start }

.calendar button {
  height: 44px;
  padding: 0 22px;
  border: 1px solid #7c5a17;
  color: var(--ink);
  background: linear-gradient(#f7dc93, var(--gilt));
  font-size: 1.05rem;
  font-weight: bold;
}

.calendar button:hover { filter: brightness(1.08) }

@media (width < 1040px) {
  header { grid-template-columns: 1fr auto }
  .calendar { position: fixed; inset: auto 0 0; z-index: 3; padding: 8px 14px; background: #122422; box-shadow: 0 -2px 8px #0008 }
}

@media (width < 640px) {
  header { grid-template-columns: 1fr; justify-items: center; text-align: center }
  dl div:last-child { border: 0 }
}
