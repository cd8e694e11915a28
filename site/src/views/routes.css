.chart { display: grid; grid-template: 10rem auto / auto minmax(0, 1fr); gap: 0.25rem; font-size: 0.78rem }
.axis { display: flex; justify-content: space-between; color: var(--faint) }
.up { writing-mode: vertical-rl; rotate: 180deg }
.along { grid-area: 2 / 2 }

svg { grid-area: 1 / 2; width: 100%; height: 100%; overflow: visible; border: solid var(--rule); border-width: 0 0 1px 1px }
polyline { fill: none; stroke: var(--method); stroke-width: 2; stroke-linejoin: round; vector-effect: non-scaling-stroke }

/* KMP often takes the plain search's route, which has to show from underneath. */
polyline.method-plain { stroke-width: 5; opacity: var(--under-route-opacity) }

/* Every route climbs to the right, so this corner is free. */
ul { grid-area: 1 / 2; place-self: end; margin: 0 0 0.3rem; padding: 0; list-style: none; text-align: right }
li { margin: 0; color: var(--method); font-weight: 600 }
