.help { width: min(38rem, 100vw - 1.5rem); max-width: none; background: var(--paper) }
h2 { margin-bottom: 0.7rem; outline: none }
h3 { margin-bottom: 0.3rem; font-size: 1.15rem }
li + li { margin-top: 0.3rem }
figure { display: grid; grid-template-columns: minmax(0, 9rem) minmax(55%, 1fr); align-items: center; gap: 1rem; margin-inline: 0; padding: 0.8rem; border-radius: 12px; background: #f3ead6 }
figcaption { margin: 0; color: var(--ink) }
