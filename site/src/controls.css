.controls { display: grid; gap: 0.6rem; padding: 0.9rem 1.1rem 1rem; outline: none }

/* There's room for three lines, so that the buttons stay put as the words change. */
.words { min-height: 6.1rem }
.words p { margin: 0.2rem 0 0; line-height: 1.4 }
.remark { font-weight: 600 }
.remark + .guidance { color: var(--faint-ink); font-size: 0.875rem }
