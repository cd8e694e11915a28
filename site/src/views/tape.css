.tape { container-type: inline-size; overflow: clip }

.reel {
  --cell: calc(100cqw / var(--columns));
  --sky: 1.75rem;
  --row: 1.7rem;
  --word-top: calc(var(--sky) + 1.15rem + var(--row) + 3px);
  position: relative;
  height: calc(var(--word-top) + var(--row));
  translate: calc(-1 * var(--left) * var(--cell)) 0;
  transition: translate var(--glide) ease-in-out;
  font-family: var(--font-letters);
}

.column {
  position: absolute;
  left: calc(var(--at) * var(--cell));
  width: var(--cell);
  padding-top: calc(var(--sky) + 0.4rem);
  text-align: center;
}

.index { container: index / inline-size; display: flex; justify-content: center; height: 0.75rem; color: var(--faint); font-size: calc(var(--cell) * 0.32); line-height: 0.75rem; white-space: nowrap }

/* Numbers stop shrinking with the tiles. Once they would touch, only every fifth is shown. */
@container index (width < 1.6rem) {
  .index span { font-size: 0.6rem }
  .four-digits .minor { display: none }
}

@container index (width < 1.2rem) {
  .index span { font-size: 0.7rem }
  .minor { display: none }
}

.tile {
  display: block;
  width: calc(var(--cell) - 2px);
  height: var(--row);
  margin: 0 1px;
  border-radius: 4px;
  background: var(--tile);
  font-size: min(1.05rem, var(--cell) * 0.7);
  line-height: var(--row);
  text-align: center;
}

.word, .phantom {
  position: absolute;
  top: var(--word-top);
  display: flex;
  translate: calc(var(--at) * var(--cell)) 0;
  transition: translate var(--glide) ease-in-out, opacity 0.15s;
}

.word .tile { background: var(--method-wash); color: var(--method); font-weight: 700 }
.space { color: var(--space-glyph) }
.done { opacity: 0.45 }
.away { opacity: 0 }

/* Faded letters would be too faint for a high-contrast theme, so a finished word turns gray there. */
@media (forced-colors: active) {
  .done { opacity: 1 }
  .done .tile { background: none; color: var(--faint); font-weight: 400 }
}

.phantom { transition-duration: 0.1s }
.phantom .tile:not(.compared) { background: none; color: var(--faint); outline: 1px dashed; outline-offset: -1px }
.witness .tile { background: var(--witness); color: var(--on-witness); font-weight: 700; box-shadow: 0 0 0 1.5px var(--ink) }
.pointed .dot { scale: 1.5 }
.pointed .index, .witness .index { color: var(--ink); font-weight: 700 }

.column button { position: absolute; inset: 0.8rem 0 0; width: 100%; min-width: 0; height: auto; padding: 0; background: none; cursor: help }

/* When the focus scrolls to a skip, it brings the sentence above and the phantom below. */
.column button { scroll-margin-block: calc(var(--clear-of-bar) + 13rem) 3rem }

/* On a phone, KMP's table can wrap onto three lines between them. */
@media (max-width: 480px) {
  .column button { scroll-margin-top: calc(var(--clear-of-bar) + 19rem) }
}

.reel .mark-same { background: var(--same-wash); color: var(--same) }
.reel .mark-remembered, .swatch { background: none; color: var(--same); box-shadow: inset 0 0 0 1.5px var(--same) }
.reel .compared { color: var(--sheet); font-weight: 700 }
.compared.mark-same { background: var(--same) }
.compared.mark-differs { background: var(--differs) }

.jump {
  position: absolute;
  top: calc(var(--sky) - var(--rise));
  left: 50%;
  --rise: min(1.25rem, 0.2rem + var(--shift) * 0.3rem);
  width: calc(var(--shift) * var(--cell));
  height: var(--rise);
  border: 1.5px solid color-mix(in srgb, var(--method) var(--jump-tint), var(--sheet));
  border-bottom: 0;
  border-radius: 50% 50% 0 0 / 100% 100% 0 0;
  pointer-events: none;
}

.jump b {
  position: absolute;
  left: 50%;
  translate: -50% -55%;
  padding: 0 0.35em;
  border-radius: 1em;
  background: var(--sheet);
  color: var(--method);
  font-size: 0.72rem;
  line-height: 1.3;
}

.latest { border-color: var(--method) }
.latest b { background: var(--method); color: var(--sheet) }

.dot { width: 0.5rem; height: 0.5rem; border-radius: 50% }
.column .dot { position: absolute; top: var(--sky); left: 50%; translate: -50% -50% }
.dot-tried { background: var(--method, var(--faint)) }
.dot-skipped { width: 0.65rem; height: 0.65rem; background: var(--witness); box-shadow: inset 0 0 0 1px #a87800 }
.dot-found { width: 0.65rem; height: 0.65rem; border-radius: 2px; background: var(--same); rotate: 45deg }

.legend { display: flex; flex-wrap: wrap; gap: 0.1rem 1.2rem; margin: 0; padding: 0 0.2rem; list-style: none }
.legend li { display: flex; gap: 0.4rem; align-items: center; margin: 0; color: var(--faint); font-size: 0.82rem }
.legend span { flex: none }
.swatch { width: 0.75rem; height: 0.85rem; border-radius: 3px }
