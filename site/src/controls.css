.controls { display: grid; gap: 0.6rem; padding: 0.9rem 1.1rem 1rem; outline: none }

/* There's room for three lines, so that the buttons stay put as the words change. */
.words { min-height: 6.1rem }
.words p { margin: 0.2rem 0 0; line-height: 1.4 }
.remark { font-weight: 600 }
.remark + .guidance { color: var(--faint-ink); font-size: 0.875rem }

/* It's beside the heading, where it makes the controls no taller. */
.caution { float: right; align-items: center; min-height: 1.7rem; margin: 0 0 0 0.5rem; font-size: 0.875rem }

.awards { display: flex; flex-wrap: wrap; gap: 0.35rem; margin: 0.5rem 0 0; padding: 0; list-style: none }
.awards li { display: flex; align-items: center; gap: 0.3rem; margin: 0; padding: 0.15rem 0.6rem; border-radius: 1rem; font-size: 0.875rem }
.awards li:not(.won) { color: var(--faint-ink); text-decoration: line-through }
.awards .won { background: #ffe9a8; font-weight: 600 }
