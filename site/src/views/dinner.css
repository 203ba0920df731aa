.guest-list { display: grid; grid-template-columns: repeat(auto-fill, minmax(230px, 1fr)); gap: 6px }
label { display: flex; align-items: center; gap: 8px; width: auto; padding: 6px 8px; border: 1px solid var(--rule); border-radius: 4px; line-height: 1.2 }
label:has(:checked) { border-color: var(--primary); background: #fffaf0 }
label:has(:disabled) { opacity: 0.55 }
label b { font-size: 0.95rem }
label small { display: block }
