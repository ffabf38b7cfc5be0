.readings { container-type: inline-size; display: grid; gap: 0.5rem; margin: 0; padding: 0; list-style: none }
.reading, .unused { margin: 0; padding: 0.45rem 0.65rem; border: 1px solid var(--rule); border-radius: 12px }
.reading { display: grid; grid-template-columns: minmax(0, 1fr); gap: 0.35rem; background: #fff; animation: arrive 0.4s }
.unused { padding-block: 0.9rem; border-style: dashed; color: var(--faint-ink); text-align: center }

header { display: flex; flex-wrap: wrap; align-items: baseline; gap: 0 0.6rem }
h3 { font-size: 1.15rem }
.burden { color: var(--faint-ink); font-size: 0.875rem }

.tally { min-width: 6.2em; margin-left: auto; padding: 0.1rem 0.5rem; border-radius: 1rem; background: #fbeec9; font-size: 0.8rem; font-weight: 700; text-align: center }
.tally.even { background: #e0efcb; color: var(--moss) }
.tally.over { background: #fadfd8; color: var(--brick) }

.choices { display: grid; grid-auto-flow: column; grid-auto-columns: minmax(0, 4rem); gap: 3px }
.choice { display: flex; align-items: center; gap: 3px; min-width: 0; padding: 3px; border: 1px solid #c9b896; border-radius: 2rem; font-size: 0.95rem; font-weight: 600; opacity: 1 }
.choice:hover:enabled { border-color: var(--ink) }
.choice b { display: grid; flex: none; place-items: center; width: 1.45rem; height: 1.45rem; border-radius: 50%; color: var(--ink); font-size: 0.875rem }
.choice.hooked { border-color: var(--brick); background: var(--brick); color: var(--paper); cursor: default }
.choice.gone { opacity: 0.2 }
button[aria-pressed="true"] { border-color: var(--ink); background: var(--ink); color: var(--paper) }

details { margin: 0; padding: 0; border: 0 }
summary { width: fit-content; min-height: 0; margin: 0; padding: 0; color: var(--faint-ink); font-size: 0.85rem; font-weight: 400 }
.sums { display: flex; flex-wrap: wrap; gap: 0.3rem; margin-top: 0.3rem }
.sum { max-width: 100%; height: auto; white-space: normal; opacity: 1 }

@container (max-width: 37rem) {
  h3 { font-size: 1rem }
  header { column-gap: 0.4rem }
  .burden, .tally { font-size: 0.72rem }
  .choice { flex-direction: column; gap: 0; padding-inline: 0; border-radius: 12px }
}

@keyframes arrive { from { opacity: 0 } }
