.rig { pointer-events: none; transition: transform 0.6s ease-in }
.rig.away { transform: translateY(-230px) }
.trolley { transition: transform 0.4s }

.spring, .cord, .hook { fill: none; stroke: #3b3a38; stroke-width: 2; transition: transform 0.5s }
.spring, .cord { vector-effect: non-scaling-stroke; stroke-linejoin: round }
.hook { stroke-width: 4; stroke-linecap: round }

.needle { fill: #c8322b; transition: transform 0.9s 0.3s cubic-bezier(0.3, 1.6, 0.5, 1) }
.total { fill: var(--ink); font-size: 24px; font-weight: 700; text-anchor: middle }
