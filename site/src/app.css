main {
  display: grid;
  grid-template-columns: minmax(0, 1fr);
  gap: 0.9rem;
  align-content: start;
  max-width: 82rem;
  margin: 0 auto;
  padding: 1.1rem clamp(0.6rem, 2vw, 1.5rem) 0;
}

header { display: flex; flex-wrap: wrap; gap: 0.2rem 1.2rem; align-items: baseline; overflow-x: clip }
h1 { margin: 0; font-size: clamp(1.8rem, 4vw, 2.3rem) }
header p { margin: 0; color: var(--faint) }

mark {
  display: inline-block;
  padding: 0 0.2em;
  border-radius: 6px;
  background: var(--witness);
  color: var(--on-witness);
  animation: arrive 0.8s cubic-bezier(0.2, 0.8, 0.2, 1);
}

@keyframes arrive { from { translate: -6em 0; opacity: 0 } }

footer { display: flex; flex-wrap: wrap; gap: 0.4rem 2rem; justify-content: space-between; align-items: center }
footer, footer :global(:is(dt, dd)) { color: var(--faint); font-size: 0.82rem }
footer p { margin: 0 }
footer :global(dl) { display: flex; flex-wrap: wrap; gap: 0.3rem 1rem; align-items: center; margin: 0 }
footer :global(dl > *) { gap: 0.4rem; margin: 0; padding: 0; border: 0 }

@media (max-width: 640px) {
  footer :global(dl) { display: none }
}
