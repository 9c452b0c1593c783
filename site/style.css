@import "stet/look";

@palette { color: #3f6b45; gray: warm }

:root {
  --font-heading: "Iowan Old Style", Palatino, "Palatino Linotype", Georgia, serif;
  --ink: #3b2a1e;
  --faded-ink: #6b5847;
  --paper: #fcf6e6;
  --paper-dark: #f1e7cc;
  --rule: #dfd1ae;

  /* How long a cow takes over one step. This matches `step_time` in src/animation.stet. */
  --step: 400ms;
}

/* On an upright screen the scene and the prompt stay on top, so the focus has to stop below them. */
@media (orientation: portrait) {
  :root {
    --scene-height: min(58dvh, 100vw * 845 / 780);
    --prompt-height: 3.6rem;
    scroll-padding-top: calc(var(--scene-height) + var(--prompt-height));
  }
}

.farm-rowan { --farm: #c73a2e; --on-farm: white; --coat: #fffaf0; --patch: #b3602f; }
.farm-gentian { --farm: #2a5fb8; --on-farm: white; --coat: #ffffff; --patch: #33302f; }
.farm-larch { --farm: #f7c62f; --on-farm: var(--ink); --coat: #b9906a; --patch: #7d5a3c; }

.bell-great { --bell: #9150d8; }
.bell-middle { --bell: #0fb0a0; }
.bell-little { --bell: #ff77b0; }

button:not(.plain, .primary, .ghost) { background: var(--paper-dark); color: var(--ink); }
button:not(.plain, .primary, .ghost, :disabled):hover { background: var(--rule); }

dialog.paper {
  max-width: calc(100vw - 1rem);
  background: var(--paper);
  color: var(--ink);
}

dialog.paper header { display: flex; align-items: center; gap: 1rem; }
dialog.paper h2 { margin: 0 auto 0 0; font: 700 1.5rem var(--font-heading); }

@media (prefers-reduced-motion: reduce) {
  * { animation: none !important; transition: none !important; }
}
