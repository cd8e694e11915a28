@import "stet/look";

@palette { color: #b4651a; gray: warm; buttons: ink }

:root {
  --font-heading: "Iowan Old Style", "Palatino Linotype", Palatino, Georgia, serif;
  --font-letters: ui-monospace, "SF Mono", Menlo, Consolas, "DejaVu Sans Mono", monospace;
  --paper: light-dark(#f7f2e8, #171512);
  --sheet: light-dark(#fffdf9, #211e1a);
  --tile: light-dark(#f1eadb, #302b25);
  --rule: light-dark(#e2d8c4, #3d372f);
  --ink: light-dark(#2b2620, #f1eadd);
  --faint: light-dark(#6f6555, #a89d8b);
  --same: light-dark(#19763f, #62cf8c);
  --same-wash: light-dark(#d5efd9, #1d3d29);
  --differs: light-dark(#c92f27, #ff8a7d);
  --differs-wash: light-dark(#fcdcd6, #4d2320);
  --witness: #ffc94d;
  --on-witness: #2b2620;
}

html, body { background: var(--paper); color: var(--ink) }
h2 { font-family: var(--font-heading) }

.method-plain { --method: light-dark(#55626e, #a5b4c2) }
.method-kmp { --method: light-dark(#2358c4, #86b0ff) }
.method-horspool { --method: light-dark(#8a37ad, #d59bf2) }

.panel {
  --method-wash: color-mix(in srgb, var(--method) 14%, var(--sheet));
  min-width: 0;
  padding: 0.8rem clamp(0.7rem, 2vw, 1.1rem);
  border: 1px solid var(--rule);
  border-radius: 12px;
  background: var(--sheet);
}

.panel h2 { margin: 0; color: var(--method, var(--ink)); font-size: 1.3rem }
hgroup p { margin: 0; color: var(--faint); font-size: 0.9rem }

@media (prefers-reduced-motion: reduce) {
  *, ::before, ::after { animation: none !important; transition: none !important }
}

/* A high-contrast theme would remove the marks that the lesson is made of. So the panels and their
   keys do their own coloring, with the theme's colors for all that isn't a mark. */
@media (forced-colors: active) {
  :root {
    --paper: Canvas;
    --sheet: Canvas;
    --ink: CanvasText;
    --faint: color-mix(in srgb, CanvasText 80%, Canvas);
    --rule: color-mix(in srgb, CanvasText 42%, Canvas);
    --tile: color-mix(in srgb, CanvasText 10%, Canvas);
  }

  .panel, .legend, mark { forced-color-adjust: none }
  .panel { --foreground: var(--ink); --muted-foreground: var(--faint); --border: var(--rule); --ring: var(--ink) }
  .panel :is(select, button:not(.plain)) { forced-color-adjust: auto }
  .panel button.plain { border: 0 }
}
