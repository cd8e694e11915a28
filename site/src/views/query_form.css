.query { display: grid; grid-template-columns: minmax(0, 1fr) 17rem; gap: 0.6rem 1rem }
.passage { grid-template-rows: auto 1fr; align-content: stretch }
.word { display: grid; gap: 0.4rem; align-content: start }

textarea, input:not([type="checkbox"]) { background: var(--sheet); font-family: var(--font-letters) }
textarea { min-height: 3.9rem; max-height: 7.5rem }

.examples { display: flex; flex-wrap: wrap; gap: 0.35rem; align-items: center }
.examples span { margin-right: 0.2rem; color: var(--faint); font-size: 0.85rem }
.examples button { border: 1px solid var(--rule); border-radius: 1rem; background: none; box-shadow: none }
.examples button:hover { background: var(--sheet) }
.examples button[aria-pressed="true"] { border-color: var(--ink); background: var(--picked); color: var(--on-picked) }

.kmp-table { display: flex; gap: 0.6rem; align-items: center; align-self: start; white-space: nowrap }
select { flex: 1; min-width: 0; background-color: var(--sheet) }

@media (max-width: 640px) {
  .query { grid-template-columns: minmax(0, 1fr) }
}
