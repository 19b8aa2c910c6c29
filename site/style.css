@import "stet/look";

@palette { color: #38c6f4; gray: cool }

:root {
  --font-size: 15px;

  /* The two sides of a question, its route and its synapses have the same colors in the picture. */
  --first: hsl(194 95% 62%);
  --second: hsl(36 100% 62%);
  --further: hsl(130 55% 66%);
  --synapse: hsl(325 100% 74%);
  --good: hsl(150 60% 58%);
  --fair: hsl(52 75% 62%);
  --poor: hsl(4 95% 70%);
  --night: hsl(226 45% 6%);
}

/* The page is always dark, like the room that a microscope is in. */
.dark, :root:has(.dark) {
  --background: hsl(226 34% 10%);
  --card: hsl(226 30% 13%);
  --popover: hsl(226 30% 13%);
  --muted: hsl(226 26% 17%);
  --secondary: hsl(226 24% 20%);
  --accent: hsl(226 26% 19%);
  --border: hsl(226 24% 20%);
  --muted-foreground: hsl(222 18% 70%);
}

.desk {
  display: grid;
  grid-template:
    "masthead masthead masthead" auto
    "work     bench    wiring" minmax(0, 1fr)
    / clamp(19rem, 21vw, 23rem) minmax(0, 1fr) clamp(25rem, 31vw, 38rem);
  height: 100dvh;
  min-height: 36rem;
}

/* More rows of choices take their room from the picture, so that the answers stay where they are. */
.bench { grid-area: bench; display: grid; grid-template: minmax(0, 1fr) auto / minmax(0, 1fr); }
.decision { display: grid; grid-template-columns: minmax(0, 1fr); gap: 0.55rem; padding: 0.8rem 1.1rem 0.5rem; border-top: 1px solid var(--border); }
.news { margin: 0; min-height: 1.5em; font-size: 0.85rem; text-align: center; color: var(--muted-foreground); }

/* On a tablet the picture goes above the two panels, and on a phone all three are in one column. */
@media (max-width: 70rem) {
  .desk {
    grid-template:
      "masthead masthead" auto
      "bench    bench" 1fr
      "work     wiring" auto
      / minmax(19rem, 2fr) 3fr;
    height: auto;
  }

  .bench {
    grid-template-rows: minmax(14rem, 1fr) auto;
    min-height: max(30rem, 74svh);
    border-bottom: 1px solid var(--border);
  }
}

@media (max-width: 44rem) {
  .desk {
    grid-template:
      "masthead" auto
      "bench" 1fr
      "wiring" auto
      "work" 36rem
      / minmax(0, 1fr);
  }

  .bench { min-height: max(30rem, 100svh - 6rem); }
  .decision { padding-inline: 0.75rem; }
  .news { min-height: 3em; }
}
