@import "stet/look";

@palette { color: #b4651a; gray: warm; buttons: ink }

:root {
  --font-heading: "Iowan Old Style", "Palatino Linotype", Palatino, Georgia, serif;
  --font-letters: ui-monospace, "SF Mono", Menlo, Consolas, "DejaVu Sans Mono", monospace;
  --paper: light-dark(#f7f2e8, #171512);
  --sheet: light-dark(#fffdf9, #211e1a);
  --tile: light-dark(#f1eadb, #302b25);
  --rule: light-dark(#e2d8c4, #3d372f);
  --ink: light-dark(#2b2620, #f1eadd);
  --faint: light-dark(#6f6555, #a89d8b);
  --same: light-dark(#19763f, #62cf8c);
  --same-wash: light-dark(#d5efd9, #1d3d29);
  --differs: light-dark(#c92f27, #ff8a7d);
  --differs-wash: light-dark(#fcdcd6, #4d2320);
  --witness: #ffc94d;
  --on-witness: #2b2620;
}

html, body { background: var(--paper); color: var(--ink) }
h2 { font-family: var(--font-heading) }

.method-plain { --method: light-dark(#55626e, #a5b4c2) }
.method-kmp { --method: light-dark(#2358c4, #86b0ff) }
.method-horspool { --method: light-dark(#8a37ad, #d59bf2) }

.panel {
  --method-wash: color-mix(in srgb, var(--method) 14%, var(--sheet));
  min-width: 0;
  padding: 0.8rem clamp(0.7rem, 2vw, 1.1rem);
  border: 1px solid var(--rule);
  border-radius: 12px;
  background: var(--sheet);
}

.panel h2 { margin: 0; color: var(--method, var(--ink)); font-size: 1.3rem }
hgroup p { margin: 0; color: var(--faint); font-size: 0.9rem }

@media (prefers-reduced-motion: reduce) {
  *, ::before, ::after { animation: none !important; transition: none !important }
}

/* High contrast.

   Such a theme would remove the marks that the lesson is made of. So the panels and their keys do
   their own coloring, with the theme's colors for all that isn't a mark. A new mark needs these:

   - Draw it inside a .panel or a .legend, in colors from the top of this sheet. That's often enough.
   - If it's too faint there, make its color or strength a variable, and give that both values here.
   - Only if it has to be drawn another way, put a forced-colors block beside its rule, and say why.
   - If no scene in test/contrast.mjs shows it, add one. That script finds what's lost or too faint. */

:root {
  --unread: light-dark(#8d8371, #847a6a);
  --space-glyph: color-mix(in srgb, var(--faint) 60%, transparent);
  --blank: var(--rule);
  --on-shade: var(--ink);
  --row-tint: 14%;
  --jump-tint: 40%;
  --under-route-opacity: 0.45;
  --ahead-opacity: 1;
  --picked: var(--sheet);
  --on-picked: var(--ink);
}

@media (forced-colors: active) {
  :root {
    --paper: Canvas;
    --sheet: Canvas;
    --ink: CanvasText;
    --faint: color-mix(in srgb, CanvasText 80%, Canvas);
    --rule: color-mix(in srgb, CanvasText 42%, Canvas);
    --tile: color-mix(in srgb, CanvasText 10%, Canvas);

    /* Even quiet text has to be easy to read: an unread character, a tape's ␣ and an entry's "?". */
    --unread: color-mix(in srgb, var(--ink) 65%, var(--sheet));
    --space-glyph: var(--faint);
    --blank: var(--faint);

    /* The theme's own text color might not show on the first three shades. */
    --on-shade: light-dark(black, white);

    /* These are stronger: an attempt's lit row, an earlier jump's arc and the plain search's route. */
    --row-tint: 30%;
    --jump-tint: 70%;
    --under-route-opacity: 0.7;

    /* --rule is stronger here, so the line ahead of a search would look like the part it has covered. */
    --ahead-opacity: 0.5;

    /* The theme gives every button the same border, so only its highlight can mark the picked example. */
    --picked: Highlight;
    --on-picked: HighlightText;
  }

  .panel, .legend, mark { forced-color-adjust: none }

  /* Stet's own parts in a panel, such as the scoreboard, take their colors from these. */
  .panel { --foreground: var(--ink); --muted-foreground: var(--faint); --border: var(--rule); --ring: var(--ink) }

  /* Controls are still the theme's to draw. A plain button only covers a mark or a cell, so it has no edge. */
  .panel :is(select, button:not(.plain)) { forced-color-adjust: auto }
  .panel button.plain { border: 0 }

  /* The theme would draw Play like the buttons beside it. */
  .transport .primary { forced-color-adjust: none; background: ButtonText; color: ButtonFace }
}
