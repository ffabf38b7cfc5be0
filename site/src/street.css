nav { display: grid; flex: 0 1 36rem; grid-template-columns: repeat(8, minmax(0, 1fr)); gap: 0.25rem; margin-left: auto }

.house { display: grid; justify-items: center; gap: 0; padding: 0 0 0.2rem; border-radius: 0; font-size: 0.8rem; font-weight: 600; line-height: 1.4; grid-template-columns: 100%; text-align: center }
.house { --wall: var(--paper); --tile: #c9a48b; background: linear-gradient(transparent 0.6rem, var(--wall) 0) center / calc(100% - 4px) no-repeat }
.house::before { content: ""; width: 100%; height: 0.65rem; background: var(--tile); clip-path: polygon(0 100%, 14% 25%, 68% 25%, 68% 0, 78% 0, 78% 25%, 86% 25%, 100% 100%) }
.house:hover { --tile: var(--brick) }
.house[aria-current="true"] { --wall: #ffe9a8; --tile: var(--brick) }

.feathers, .feathers span { display: flex; color: #d8cbb0 }
.feathers .won { color: var(--brick) }

@media (max-width: 54rem) {
  nav { flex-basis: 100%; order: 1; gap: 0 }
  .house { font-size: 0.65rem; letter-spacing: -0.02em }
}
