.frame { container-type: inline-size }

/* There's always room for the longest slide, so the page doesn't jump from one entry to the next. */
.staircase {
  --cell: min(2.3rem, calc((100cqw - 1.8rem) / (2 * var(--letters))));
  --row: max(var(--cell) * 0.92, 1rem);
  height: calc((var(--letters) + 2) * var(--row) + 0.3rem);
}

.rung {
  position: relative;
  display: flex;
  align-items: center;
  height: var(--row);
  margin-left: calc(var(--slide) * var(--cell));
  white-space: nowrap;
}

.slid { animation: slide 0.25s calc(var(--slide) * 30ms) backwards }
@keyframes slide { from { translate: calc(-1 * var(--cell)) 0; opacity: 0 } }

.tile {
  flex: none;
  width: calc(var(--cell) - 2px);
  margin: 0 1px;
  border-radius: 15%;
  background: color-mix(in srgb, var(--tile) 60%, transparent);
  color: var(--faint);
  font: max(var(--cell) * 0.58, min(var(--cell), 0.72rem)) / calc(var(--row) - 2px) var(--font-letters);
  text-align: center;
}

.clue { margin-bottom: 0.3rem }
.clue .tile { background: none; box-shadow: inset 0 0 0 1px var(--rule) }
.clue .known { background: var(--witness); color: var(--on-witness); box-shadow: none; font-weight: 700 }
.clue .failed { position: relative; box-shadow: inset 0 0 0 min(2px, var(--cell) / 10) var(--witness); color: var(--differs); font-weight: 700 }

/* A long word's tiles have room for just one letter, so "not" goes above. */
.failed i { position: absolute; bottom: 100%; left: 50%; translate: -50% 0; font: 700 0.7rem / 1.1 var(--font-sans) }

.fits .tile { background: var(--method-wash); color: var(--method); font-weight: 700 }
.rung .mark-same { background: var(--same); color: var(--sheet) }
.rung .mark-differs { background: var(--differs); color: var(--sheet); font-weight: 700 }

b { position: absolute; right: 100%; padding-right: 0.4em; color: var(--faint); font-weight: 400 }
b, small { font-size: min(0.78rem, var(--cell) * 1.2) }
small { padding-left: 0.5em; color: var(--faint) }
.slid small { color: var(--differs) }
.fits b, .fits small { color: var(--method); font-weight: 700 }
