.back { flex: none; align-self: start; margin: -8px -8px -4px }
.next { margin-top: auto; font-size: 0.92rem }
