.diagram {
  display: block;
  width: 100%;
  border-radius: 12px;
  background: radial-gradient(#dccdae 1px, transparent 1.3px) center / 18px 18px, #fffdf8;
  box-shadow: 0 0 0 1px var(--rule);
  user-select: none;
  -webkit-tap-highlight-color: transparent;
}
.caption { margin: 0; color: var(--faint-ink); font-size: 0.85rem; text-align: center }

text { fill: var(--ink); font-size: 15px; text-anchor: middle; dominant-baseline: central }
.blank { fill: var(--faint-ink); font: italic 16px var(--font-heading); pointer-events: none }
.tray { fill: #f3ead6; pointer-events: none }

.line path { fill: none; stroke-linejoin: round; transition: d 0.35s; pointer-events: none }
.ink { stroke: #5b4029; stroke-width: 2; stroke-linecap: round; animation: appear 0.6s }
.aimed, .sketchpad .token { cursor: pointer }
.aimed .ink { stroke: var(--brick); stroke-dasharray: 3 5 }
.pending { stroke: var(--brick); stroke-width: 2; stroke-dasharray: 5 4 }

.token { outline: none; transition: transform 0.35s }
.log { stroke: #4a3220; stroke-width: 1.3 }
.gone .log { fill: #fffdf8; stroke: #b5a587; stroke-dasharray: 3 3 }
.gone text { fill: #94866d }
.token:focus-visible .log { stroke: #14508c; stroke-width: 3.5 }
.token:is([aria-pressed="true"], .target, .culprit) .log { stroke: #c8322b; stroke-width: 3.5 }

/* A finger needs room round a stick, but a mouse needs to reach the lines there. */
.margin { pointer-events: none }
@media (pointer: coarse) {
  .margin { pointer-events: auto }
}

@keyframes appear { from, 40% { opacity: 0 } }
