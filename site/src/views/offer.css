/* It has a line of its own under the buttons, so that they don't move when it goes. */
#if-engraved { flex-basis: 100%; margin: -4px 0 0; font-size: 0.92rem; line-height: 1.25; text-align: end }
