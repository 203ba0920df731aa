.parcel {
  position: absolute;
  z-index: 2;
  width: 3%;
  opacity: 0;
  translate: -50% -50%;
  pointer-events: none;
  animation: deliver 1.6s ease-in-out;
}

.for-you { width: 5% }

@keyframes deliver {
  from { left: var(--from-x); top: var(--from-y) }
  10%, 90% { opacity: 1 }
  50% { translate: -50% -160%; rotate: 12deg }
}

/* On a phone the houses aren't where the parcels would look for them. */
@media (width < 640px) {
  .parcel { display: none }
}
