/* A gesture is added to the bow that your credit has earned, and ends back there. */
.is-thanking :global(.torso) { animation: flourish 1.5s ease-in-out }
.is-fuming :global(.torso) { animation: shudder 0.14s 7 }

@keyframes flourish { 45% { transform: rotate(-24deg) } }
@keyframes shudder { 50% { transform: rotate(5deg) } }
