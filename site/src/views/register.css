.register { display: grid; grid-template-columns: minmax(0, 1fr) 280px; gap: 14px 22px; align-items: start }

@media (width < 960px) {
  .register { grid-template-columns: minmax(0, 1fr) }
}
