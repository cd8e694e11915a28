.shading { display: flex; flex-direction: column; gap: 0.5rem }
hgroup { display: flex; flex-flow: row wrap; gap: 0 0.5rem; align-items: baseline; justify-content: space-between }
p { margin: 0 }
.total { color: var(--method); font-weight: 600 }

.passage {
  font: 1.3rem / 1.7 var(--font-letters);
  font-variant-ligatures: none;
  white-space: break-spaces;
  overflow-wrap: anywhere;
  cursor: help;
  animation: develop 1.2s;
}

.long { font-size: 0.95rem }
.passage span { padding-block: 0.16em }
@keyframes develop { from { filter: grayscale(1); opacity: 0.2 } }

.shade-unread { color: var(--unread) }
.shade-once { background: light-dark(#fde9c0, #45351b); color: var(--on-shade) }
.shade-twice { background: light-dark(#f9bf77, #7d4a17); color: var(--on-shade) }
.shade-few { background: light-dark(#f08c4b, #ad5417); color: var(--on-shade) }
.shade-several { background: light-dark(#c4402c, #f08c4b); color: var(--sheet) }
.shade-many { background: light-dark(#701c3a, #ffd9a8); color: var(--sheet) }

.matched { border-bottom: 3px solid var(--same) }

/* The wedge has a pale edge, so that it shows on the darkest shade. */
.begins { background-image: linear-gradient(45deg, var(--same) 0.28em, var(--sheet) 0 0.35em, transparent 0) }

.pointed, .witness { position: relative; border-radius: 2px }
.pointed { outline: 2px dashed var(--ink); scroll-margin-block: var(--clear-of-bar) 8rem }
.witness { background: var(--witness); color: var(--on-witness); font-weight: 700; box-shadow: 0 0 0 2px var(--ink) }

.found { color: var(--same); font-size: 0.9rem; font-weight: 600 }
details, summary { margin: 0; padding: 0; border: 0 }
summary { color: inherit; font: inherit }
summary::after { flex: none }

.caption {
  box-sizing: content-box;
  min-height: 3lh;
  padding: 0.5rem 0 0.2rem;
  border-top: 1px solid var(--rule);
  background: var(--sheet);
  font-size: 0.9rem;
}

/* A story stays in view however long the passage is, and doesn't take the pointer from it. */
.caption:has(span) { position: sticky; bottom: 0; pointer-events: none }

/* After a click it does, so that the clicked character's link is there when the pointer arrives. */
.caption.has-pin { pointer-events: auto }

small { color: var(--faint); font-size: inherit }

.legend { display: flex; flex-wrap: wrap; gap: 0.2rem 0.7rem; align-items: baseline; color: var(--faint); font-size: 0.82rem }
.legend ul { display: flex; margin: 0; padding: 0; overflow: hidden; border-radius: 4px; background: var(--sheet); color: var(--ink); list-style: none }
.legend .begins { padding-left: 0.7em }
.legend li { margin: 0; padding: 0 0.6rem }
