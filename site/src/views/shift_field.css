/* The field reaches up over its entry's label, so that a tap anywhere on the two lands in it. */
input {
  position: relative;
  display: block;
  box-sizing: content-box;
  width: 3ch;
  min-width: 100%;
  height: 1lh;
  min-height: 0;
  margin: -1lh 0 0;
  padding: 1lh 0 0;
  border: 0;
  border-radius: 4px;
  background: none;
  box-shadow: none;
  color: inherit;
  font: inherit;
  text-align: center;
  text-decoration: underline dotted;
  text-underline-offset: 0.2em;
  scroll-margin-top: var(--clear-of-bar);
}

input:focus { outline: none }

p { max-width: 17rem; margin: 0.3rem 0.5rem; color: var(--differs); font: 400 0.85rem / 1.35 var(--font-sans); text-align: start }
