.straw { fill: none; stroke-width: 2.5; stroke-linecap: round }
.branch { fill: none; stroke-linecap: round; stroke-linejoin: round }
.grain { stroke: #4a3220; stroke-width: 1.3; stroke-dasharray: 13 9 4 15; opacity: 0.5 }
.ribbon { fill: #dc2f2a; stroke: #7e1512; stroke-width: 1.3 }

.label { fill: #fffaf0; stroke: #4a3220; stroke-width: 2 }
.tag text { fill: var(--ink); font-size: 20px; font-weight: 700; text-anchor: middle; dominant-baseline: central }
.place circle { fill: var(--ink); stroke: #fffaf0; stroke-width: 1.5 }
.tag .place text { fill: #fffaf0 }

.stick { opacity: 1; cursor: pointer; outline: none; transform-box: fill-box; transform-origin: center; transition: transform 0.3s }
.stick[aria-disabled="true"] { pointer-events: none }
.stick:hover .label { fill: #ffe9a8 }
.stick:focus-visible .label { fill: #ffe9a8; stroke: #14508c; stroke-width: 5 }

.stick.hooked { transform: translateY(-14px); transition: transform 0.5s 0.4s }
.stick.taken {
  transform: translate(110px, -190px) rotate(24deg) scale(0.4);
  opacity: 0;
  visibility: hidden;
  transition: transform 0.7s, opacity 0.4s 0.3s, visibility 0s 0.7s;
}
.stick.fallen { transform: translate(90px, 520px) rotate(130deg); transition: transform 1.3s cubic-bezier(0.5, -0.15, 0.9, 0.6) }
.stick.fallen.leftward { transform: translate(-90px, 520px) rotate(-130deg) }

.moss { transition: transform 0.7s 0.3s }
.moss.heaving { animation: heave 1.1s 0.4s }
:global(.spilled) .moss { transform: translate(26px, 18px) rotate(13deg) }

@keyframes heave {
  35% { transform: translateY(-9px) rotate(-1.5deg) }
  70% { transform: translateY(-2px) rotate(1deg) }
}
