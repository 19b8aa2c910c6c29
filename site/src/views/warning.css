.alert { margin: 0; padding-block: 0.4rem; font-size: 0.85rem; }

/* The lists are in the left half of the screen, so this takes the right. */
.floating {
  position: fixed;
  z-index: 10;
  inset: 0.5rem 0.5rem auto 50%;
  background: hsl(4 45% 15%);
  box-shadow: 0 2px 12px var(--night);
}

/* On a phone they take its whole width. */
@media (max-width: 44rem) {
  .floating { left: 0.5rem; }
  .low { inset-block: auto 0.5rem; }
}
