.overview { position: relative; height: 14px; margin-top: 0.3rem }
svg { position: absolute; top: 3px; width: 100%; height: 8px; overflow: visible }
.ahead { fill: var(--rule); opacity: var(--ahead-opacity) }
.covered { fill: var(--method) }
.found { stroke: var(--same); stroke-width: 6 }

.in-view { fill: var(--method); fill-opacity: 0.08; stroke: var(--method); stroke-opacity: 0.5; vector-effect: non-scaling-stroke }
.overview:has(:focus-visible) .in-view { stroke-width: 2; stroke-opacity: 1 }

/* The slider can't be seen, and its thumb lies over the frame around the part that's in view. */
input { position: absolute; top: -5px; width: 100%; height: 24px; min-height: 0; margin: 0; opacity: 0; cursor: ew-resize }
input::-webkit-slider-thumb { width: max(var(--in-view), 1.5rem); border-radius: 0 }
input::-moz-range-thumb { width: max(var(--in-view), 1.5rem); border-radius: 0 }
