@import "stet/look";

@palette { color: #a8402c; gray: warm }

:root {
  --font-heading: "Iowan Old Style", "Palatino Linotype", Palatino, Georgia, serif;
  --font-size: 16px;
  --radius: 10px;
  --ink: #33261a;
  --faint-ink: #6f5f4c;
  --paper: #fffaf0;
  --rule: #e2d5bb;
  --moss: #41661f;
  --brick: #a8402c;
}

html, body, .page { background: #f1e7d3 }
h1, h2, h3 { margin: 0; font-family: var(--font-heading); font-weight: 700 }
h1 { font-size: 1.8rem }
h2 { font-size: 1.35rem }

.page { max-width: 86rem; margin: 0 auto; padding: 0.8rem 1.5rem 1.5rem; color: var(--ink) }
.page > header { display: flex; flex-wrap: wrap; align-items: center; justify-content: space-between; gap: 0.5rem 1rem; margin-bottom: 0.8rem }

/* The scene is as wide as it can be while its controls still fit in the window. */
main { display: grid; grid-template-columns: clamp(24rem, 100vh - 15rem, 50%) minmax(0, 1fr); gap: 1.25rem; align-items: start }
.rooftop, .notebook { overflow: clip; border-radius: 16px; background: var(--paper); box-shadow: 0 1px 2px #4a322026, 0 8px 24px #4a32201a }

/* The rooftop stays at the top of the window. If it's too tall for that, its holder keeps it scrolling until its foot shows. */
.holder { position: sticky; bottom: 0; align-self: end; min-height: min(100%, 100dvh - 0.8rem) }
.rooftop { position: sticky; top: 0.8rem }

/* In a short window it shrinks, so that it and the header and controls are at most two windows tall. */
.scene { display: block; width: min(100%, max(18rem, (200svh - 21.5rem) * 640 / 600)); margin-inline: auto; user-select: none; -webkit-tap-highlight-color: transparent }

/* 54rem is also in street.css and notebook.css, and is `widest_narrow_window` in question.stet. */
@media (max-width: 54rem), (max-height: 25.5rem) {
  h1 { font-size: 1.4rem }
  .page { max-width: 38rem; padding: 0.6rem }
  main { grid-template-columns: minmax(0, 1fr); gap: 0.7rem }
  .holder, .rooftop { position: static }
}

@media (prefers-reduced-motion: reduce) {
  * { animation: none !important; transition: none !important }
}
