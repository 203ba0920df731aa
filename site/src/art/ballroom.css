.ballroom { display: block; width: 100%; max-width: 480px; margin: auto; border: 1px solid var(--ink); border-radius: 4px }
.confetti { animation: fall 1.6s ease-out }

@keyframes fall { from { translate: 0 -80px } }
