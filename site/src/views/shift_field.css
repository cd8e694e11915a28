input {
  display: block;
  width: 3ch;
  min-width: 100%;
  height: 1lh;
  min-height: 0;
  margin: 0;
  padding: 0;
  border: 0;
  border-radius: 0;
  background: none;
  box-shadow: none;
  color: inherit;
  font: inherit;
  text-align: center;
  text-decoration: underline dotted;
  text-underline-offset: 0.2em;
  scroll-margin-top: calc(var(--clear-of-bar) + 1lh);
}

/* Its whole entry gets the ring. */
input:focus { outline: none }

p {
  max-width: 18rem;
  margin: 0;
  padding: 0.4rem 0.6rem;
  border: 1px solid var(--differs);
  border-radius: 8px;
  background: var(--differs-wash);
  color: var(--ink);
  font: 400 0.85rem / 1.35 var(--font-sans);
  text-align: start;
}
