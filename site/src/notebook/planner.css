.planner { display: grid; grid-template-columns: minmax(0, 1fr); gap: 0.4rem; margin-top: 0.3rem; outline: none }
.top { position: sticky; top: 0; z-index: 1; display: grid; grid-template-columns: minmax(0, 1fr) auto; align-items: center; gap: 0.4rem; padding-bottom: 0.2rem; background: var(--paper) }
.how { margin: 0; color: var(--faint-ink); font-size: 0.85rem }

.picks { grid-column: 1 / -1; display: grid; grid-auto-flow: column; grid-auto-columns: minmax(0, 4rem); gap: 3px }
.pick { display: grid; place-items: center; min-width: 0; min-height: 2.6rem; padding: 0; border: 1px solid #c9b896; border-radius: 12px; background: #fff }
.pick:hover:enabled { border-color: var(--ink) }
.pick[aria-pressed="true"] { border-color: var(--ink); background: var(--ink) }
.pick:disabled { opacity: 0.2 }
b { display: grid; flex: none; place-items: center; width: 1.6rem; height: 1.6rem; border-radius: 50%; color: var(--ink); font-size: 0.875rem }

.planner :global(.steps) { display: grid; gap: 0.3rem; min-height: 0; margin: 0; padding: 0; list-style: none }
.planner :global(.steps > li) { margin: 0; padding: 0.1rem 0.3rem; border: 1px solid var(--rule); border-radius: 12px; background: #fff }
.step { display: flex; flex: 1; align-items: center; gap: 0.5rem; min-width: 0; min-height: 2.4rem }
/* What's scrolled to has to clear the picks, and the window's lower edge. */
.step, .planner :global(.steps button) { scroll-margin-block: 6rem 0.6rem }
.step p { flex: 1; min-width: 0; margin: 0; padding-block: 0.1rem; line-height: 1.35 }
.step small { display: inline-block; color: var(--faint-ink); font-size: 0.85rem }

.verdict { margin-inline: 0.2rem; padding: 0.1rem 0.5rem; border-radius: 1rem; font-size: 0.8rem; font-weight: 700; white-space: nowrap }
.doubted { background: #fbeec9 }
.safe { background: #e0efcb; color: var(--moss) }
.blocked { background: #fadfd8; color: var(--brick) }
