.lists { display: grid; grid-template-columns: repeat(auto-fit, minmax(min(21rem, 100%), 1fr)); gap: 0.8rem 1.5rem }
header { display: flex; flex-wrap: wrap; gap: 0.2rem 0.6rem; align-items: baseline; justify-content: space-between; margin-bottom: 0.4rem }
h3 { margin: 0; color: var(--method); font: 600 1.1rem var(--font-heading) }
.count { color: var(--method); font-weight: 600 }
.copying { display: flex; gap: 0.6rem; align-items: center; margin-bottom: 0.5rem; font-size: 0.82rem }
.copying button { flex: none; border: 1px solid var(--rule) }

/* A long list ends partway through a row, to show that there are more. */
.rows { max-height: min(22.7rem, 55vh); margin: 0; padding: 0; border: 1px solid var(--rule); border-radius: 6px; isolation: isolate }
.rows :global(table) { min-width: 19rem }
.rows :global(:is(th, td)) { height: 1.9rem; padding: 0; font-size: 0.8rem; font-variant-numeric: tabular-nums }
.rows :global(th) { width: 18%; padding-left: 0.35rem; background: var(--tile); font-size: 0.72rem }
.rows :global(th:is(:nth-child(2), :nth-child(3))) { width: 27% }
.rows :global(th:nth-child(4)) { width: 16% }
.rows :global(th:nth-child(5)) { width: 12% }
.rows :global(td) { background: var(--sheet); scroll-margin-top: var(--clear-of-bar) }
.rows:not(:focus-within) :global(.is-current) { outline: none; box-shadow: none }

.rows :global(tr:hover td), .rows:focus-within :global(tr:has(.is-current) td) {
  background: color-mix(in srgb, var(--method) var(--row-tint), var(--sheet));
}

/* Each button fills its cell, so that a click anywhere in a row chooses it. */
.rows button { display: block; width: 100%; height: 1.9rem; min-height: 0; padding: 0 0 0 0.35rem; background: none; font: inherit; text-align: left }
