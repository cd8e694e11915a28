.lane { padding-block: 0.55rem 0.4rem; scroll-margin-top: var(--clear-of-bar) }
.top { display: flex; flex-wrap: wrap; gap: 0.2rem 1rem; align-items: start }
.story { flex: 1 1 32rem; min-width: 0 }
header { display: flex; flex-wrap: wrap; gap: 0.2rem 0.45rem; align-items: center; min-height: 1.8rem }
header h2 { margin-right: 0.4rem }

.comparisons, .matches {
  padding: 0.05rem 0.6rem;
  border-radius: 1rem;
  font-size: 0.82rem;
  font-variant-numeric: tabular-nums;
  font-weight: 600;
}

.comparisons { background: var(--method-wash); color: var(--method) }
.final { background: var(--method); color: var(--sheet) }
.matches { background: var(--tile); color: var(--faint) }
.some { background: var(--same-wash); color: var(--same) }

/* The tape mustn't move from under the pointer when a longer sentence appears. Beside a wide
   table, a second line runs over into the space above the arcs. */
.narration { height: 1lh; margin: 0.3rem 0 0; font-size: 0.95rem }

mark { padding: 0.1em 0.3em; margin-left: -0.3em; border-radius: 4px; background: color-mix(in srgb, var(--witness) 30%, var(--sheet)); color: inherit }

@media (max-width: 1200px) {
  .narration { height: 2lh }
}

@media (max-width: 640px) {
  .top { margin-bottom: 0.4rem }
  header h2 { flex-basis: 100% }
  .narration { font-size: 0.82rem }
}

@media (max-width: 22rem) {
  .narration { height: 3lh }
}
