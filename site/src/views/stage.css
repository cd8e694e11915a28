/* Whether the bar sticks decides two lengths, which are both set here.
   --clear-of-bar is how far down the window a thing has to be to be seen. Other sheets use it as a
   scroll margin.
   --spare-scroll is how much further the page can scroll once the bar is at the top. */
.scroll-room {
  /* The bar takes three rows on a phone. If it grows, this has to grow with it. */
  --tallest-bar: 9rem;

  /* In a low window the bar doesn't stick. It covers nothing, and can be scrolled out of sight. */
  --clear-of-bar: 0.5rem;
  --spare-scroll: var(--tallest-bar);
}

/* stage.tests has this height too, and tries windows on both sides of it. */
@media (min-height: 520px) {
  .bar { position: sticky; top: 0; z-index: 5 }
  .scroll-room { --clear-of-bar: var(--tallest-bar); --spare-scroll: 1px }
}

@media screen {
  .scroll-room { min-height: calc(100lvh + var(--spare-scroll)) }
}

.scroll-room { display: grid; grid-template-columns: minmax(0, 1fr); gap: inherit; align-content: start; padding-bottom: 2rem }
.stage { outline: none }

.bar {
  display: flex;
  flex-wrap: wrap;
  gap: 0.4rem 1.5rem;
  align-items: center;
  padding: 0.55rem 0;
  border-top: 1px solid var(--rule);
  background: var(--paper);
  counter-reset: chapter;
}

.bar :global([role="tablist"]) { margin: 0; border: 0; box-shadow: none }
.stage :global([role="tabpanel"]) { margin: 0; padding: 0 }

@media (min-width: 641px) {
  .bar :global([role="tab"])::before {
    counter-increment: chapter;
    content: counter(chapter) / "";
    width: 1.3rem;
    border-radius: 50%;
    background: var(--rule);
    color: var(--ink);
    font-size: 0.75rem;
    line-height: 1.3rem;
  }

  .bar :global([role="tab"][aria-selected="true"])::before { background: var(--ink); color: var(--paper) }
}
