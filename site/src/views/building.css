.workshops { display: grid; grid-template-columns: 1fr 1fr; gap: 0.7rem }

.workshop {
  --entry-width: 2.1rem;
  --entry-font: 0.95rem;
  display: grid;
  grid-row: span 4;
  grid-template: subgrid / minmax(0, 1fr);
}

.explanation { min-height: 2lh; margin: 0; overflow-wrap: anywhere }
.longer { min-height: 3lh; margin-bottom: 0.2rem }

@media (max-width: 640px) {
  .workshop { --entry-width: 1.45rem; --entry-font: 0.78rem }
}

@media (max-width: 900px) {
  .workshops { grid-template-columns: 1fr }
}
