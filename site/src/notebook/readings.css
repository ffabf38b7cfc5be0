.readings { display: grid; gap: 0.5rem; margin: 0; padding: 0; list-style: none }
.reading, .unused { margin: 0; padding: 0.55rem 0.75rem; border: 1px solid var(--rule); border-radius: 12px }
.reading { display: grid; gap: 0.35rem; background: #fff; animation: arrive 0.4s }
.unused { padding-block: 0.9rem; border-style: dashed; color: var(--faint-ink); text-align: center }

header { display: flex; flex-wrap: wrap; align-items: baseline; gap: 0 0.6rem }
h3 { font-size: 1.15rem }
.burden { color: var(--faint-ink); font-size: 0.875rem }

.tally { min-width: 6.2em; margin-left: auto; padding: 0.1rem 0.5rem; border-radius: 1rem; background: #fbeec9; font-size: 0.8rem; font-weight: 700; text-align: center }
.tally.even { background: #e0efcb; color: var(--moss) }
.tally.over { background: #fadfd8; color: var(--brick) }

.choices { display: flex; flex-wrap: wrap; gap: 0.3rem }
.choice { display: flex; align-items: center; gap: 0.3rem; width: auto; padding: 0.2rem 0.55rem 0.2rem 0.2rem; border: 1px solid #c9b896; border-radius: 2rem; font-weight: 600 }
.choice:hover:enabled { border-color: var(--ink) }
.choice b { display: grid; place-items: center; width: 1.55rem; height: 1.55rem; border-radius: 50%; color: var(--ink); font-size: 0.9rem }
button[aria-pressed="true"] { border-color: var(--ink); background: var(--ink); color: var(--paper) }
.sum { height: auto; white-space: normal }

details { margin: 0; padding: 0; border: 0 }
summary { width: fit-content; padding: 0; color: var(--faint-ink); font-size: 0.85rem; font-weight: 400 }
details .choices { margin-top: 0.3rem }

@keyframes arrive { from { opacity: 0 } }
