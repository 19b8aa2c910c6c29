ol, ul { list-style: none; margin: 0; padding: 0 0.5rem; }

li {
  display: flex;
  align-items: center;
  justify-content: space-between;
  min-height: 50px;
  margin: 0;
  padding: 0.2rem 0.2rem 0.2rem 0.5rem;
  border-bottom: 1px solid var(--muted);
  font-size: 0.85rem;
}

/* A change can lengthen a row's text, which mustn't move a held row by wrapping. */
#verdicts li > div { min-width: 0; white-space: nowrap; }

.title { display: block; line-height: 1.4; }
small { font-size: 0.75rem; color: var(--muted-foreground); }
.answer { justify-content: space-between; min-width: 5.4rem; height: 24px; min-height: 0; padding: 0 0.4rem; gap: 0.2rem; border-radius: 5px; }
.outcome.join { color: var(--first); }
.choice { padding-block: 0.25rem; }
.obstacle { display: block; color: var(--poor); }
.hint { margin: 1rem; font-size: 0.85rem; color: var(--muted-foreground); }
.truth { margin-left: 0.6em; }
.mistake { color: var(--poor); font-weight: 600; }
li:has(.mistake) { background: hsl(4 60% 50% / 0.12); }

.key {
  display: flex;
  align-items: center;
  justify-content: space-between;
  padding: 0.6rem 1rem;
  border-bottom: 1px solid var(--border);
  white-space: nowrap;
}

.key label, .key b { font-size: 0.85rem; }

@media (pointer: coarse) {
  .answer { height: 36px; }
}
