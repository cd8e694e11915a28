figure, dl, dd { margin: 0 }
figcaption { margin: 0 0 0.25rem; color: var(--faint); font-size: 0.78rem }
dl { display: flex; flex-wrap: wrap; gap: 4px 2px; align-items: start }

.entry {
  min-width: var(--entry-width, 1.45rem);
  overflow: clip;
  border: 1px solid var(--rule);
  border-radius: 5px;
  font: var(--entry-font, 0.78rem) / 1.7 var(--font-letters);
  text-align: center;
}

dt, dd { padding: 0 0.2em; font: inherit }
dt { background: var(--tile); color: var(--ink) }
dd { color: var(--method); font-weight: 700; transition: background-color 0.15s }
.fallback { box-shadow: inset 0 1px var(--rule); color: var(--ink); font-weight: 400 }

.labels { padding: 1px 0; font-size: var(--entry-font, 0.78rem); line-height: 1.7; text-align: right }
.labels > * { background: none; color: var(--faint); font-weight: 400 }

.blank { border-style: dashed }
.blank dt { background: none; color: var(--faint) }
.blank dd { color: var(--blank); font-weight: 400 }

.current { border-color: var(--method) }
.current dt, .current .fallback { background: var(--method-wash) }
.current .shift { background: var(--method); color: var(--sheet) }

label { display: block; margin: 0; color: inherit; font: inherit; cursor: text }
.shift:has(:global(input)) { padding: 0 }
.entry:focus-within { outline: 2px solid var(--ink) }

.entry:has(.own) { border-color: var(--ink) }
.own { padding: 0.1em 0.3em; box-shadow: inset 0 1px var(--rule); color: var(--ink); font: 0.7rem / 1.25 var(--font-sans) }
.own b { display: block }
