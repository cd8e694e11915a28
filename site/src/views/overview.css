.overview { position: relative; height: 14px; margin-top: 0.3rem }
svg { position: absolute; top: 3px; width: 100%; height: 8px }
.ahead { fill: var(--rule) }
.covered { fill: var(--method) }
.found { stroke: var(--same); stroke-width: 6 }

/* The slider's thumb is drawn as a frame around the part that's in view. */
input {
  --thumb-edge: 1px solid color-mix(in srgb, var(--method) 55%, transparent);
  --thumb-fill: color-mix(in srgb, var(--method) 8%, transparent);
  position: absolute;
  top: 1px;
  width: 100%;
  height: 12px;
  min-height: 0;
  margin: 0;
  padding: 0;
  appearance: none;
  background: none;
  cursor: ew-resize;
}

input::-webkit-slider-runnable-track { all: unset; height: 12px }
input::-moz-range-track, input::-moz-range-progress { background: none }
input:focus-visible { --thumb-edge: 2px solid var(--ink) }

input::-webkit-slider-thumb {
  all: unset;
  box-sizing: border-box;
  width: max(var(--in-view), 1.5rem);
  height: 12px;
  border: var(--thumb-edge);
  border-radius: 6px;
  background: var(--thumb-fill);
}

input::-moz-range-thumb {
  box-sizing: border-box;
  width: max(var(--in-view), 1.5rem);
  height: 12px;
  border: var(--thumb-edge);
  border-radius: 6px;
  background: var(--thumb-fill);
}
