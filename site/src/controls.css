.controls { display: grid; gap: 0.6rem; padding: 0.9rem 1.1rem 1rem; outline: none }

/* There's room for two lines, so that the buttons stay put as the words change. */
.words p { min-height: 3em; margin: 0.2rem 0 0; line-height: 1.5 }
