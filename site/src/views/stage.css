.stage { --clear-of-bar: 0.5rem; outline: none }

.bar {
  display: flex;
  flex-wrap: wrap;
  gap: 0.4rem 1.5rem;
  align-items: center;
  padding: 0.55rem 0;
  border-top: 1px solid var(--rule);
  background: var(--paper);
  counter-reset: chapter;
}

.bar :global([role="tablist"]) { margin: 0; border: 0; box-shadow: none }
.stage :global([role="tabpanel"]) { margin: 0; padding: 0 }

@media (min-height: 520px) {
  .bar { position: sticky; top: 0; z-index: 5 }

  /* What's scrolled into view has to clear the bar, which takes three rows on a phone. */
  .stage { --clear-of-bar: 9rem }
}

@media (min-width: 641px) {
  .bar :global([role="tab"])::before {
    counter-increment: chapter;
    content: counter(chapter) / "";
    width: 1.3rem;
    border-radius: 50%;
    background: var(--rule);
    color: var(--ink);
    font-size: 0.75rem;
    line-height: 1.3rem;
  }

  .bar :global([role="tab"][aria-selected="true"])::before { background: var(--ink); color: var(--paper) }
}
