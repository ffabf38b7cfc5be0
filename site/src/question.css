/* The dialog starts at the corner of what's in sight, and is moved from there to its place. */
.question :global(.confirm) {
  inset: var(--top) auto auto var(--left);
  width: min(27rem, var(--width) - 2 * var(--edge));
  max-width: none;
  max-height: calc(var(--height) - 2 * var(--edge));
  margin: 0;
  transform: scale(var(--scale)) translate(var(--x), var(--y));
  transform-origin: 0 0;
  --edge: 19px;
  --x: calc(var(--width) - 100% - var(--edge));
}
.question :global(.confirm h2) { margin-bottom: 1rem }

.middle :global(.confirm) { --x: calc((var(--width) - 100%) / 2); --y: calc((var(--height) - 100%) / 2) }
.foot :global(.confirm) { --y: calc(var(--height) - 100% - var(--edge)) }
.head :global(.confirm) { --y: var(--edge) }

.cramped :global(.confirm) { --edge: 8px; padding: 12px }
.cramped :global(.confirm h2) { margin: 0 0 4px }
.cramped :global(.confirm > p) { margin: 0; font-size: 15px; line-height: 1.3 }
.cramped :global(.confirm-buttons) { margin-top: 8px }

/* Stet moves messages into an open dialog, and shows them on top of it. They wait for the answer. */
.question :global(.confirm :is(.toasts, #notices)) { display: none }
