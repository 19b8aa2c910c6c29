/* A browser would scroll the page to follow a row of the wiring panel that a change has moved. */
main.holding { overflow-anchor: none; }

/* On a wider screen than this, the lists have a column of their own, and nothing is above them. */
@media (max-width: 70rem) {
  /* A longer preview then scrolls inside its panel. */
  main.holding, section.holding { height: var(--held-height); }

  /* The picture gives or takes whatever room the text around it needs. */
  main.holding :global(.bench) { min-height: 0; grid-template-rows: minmax(0, 1fr) auto; }
}
