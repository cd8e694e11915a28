.results, .shadings, .summary { display: grid; grid-template-columns: minmax(0, 1fr); gap: 0.6rem }

@media (min-width: 901px) {
  .shadings { grid-template-columns: repeat(3, minmax(0, 1fr)) }
  .summary { grid-template-columns: minmax(38rem, 6fr) minmax(0, 5fr) }
}
