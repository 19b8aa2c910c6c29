header {
  grid-area: masthead;
  display: flex;
  flex-wrap: wrap;
  align-items: center;
  justify-content: space-between;
  gap: 0.5rem 2rem;
  padding: 0.6rem 1rem;
  border-bottom: 1px solid var(--border);
}

h1 { font-size: 1.1rem; margin: 0; }
p { margin: 0; font-size: 0.8rem; color: var(--muted-foreground); }
b { color: var(--foreground); font-size: 1rem; font-variant-numeric: tabular-nums; }

.progress {
  flex: 1 1 19rem;
  max-width: 32rem;
  display: grid;
  grid-template-columns: 1fr auto;
  align-items: baseline;
  gap: 0.25rem 1rem;
}

progress { grid-column: 1 / -1; width: 100%; height: 6px; }
progress::-webkit-progress-value { background: var(--synapse); transition: width 0.6s; }
progress::-moz-progress-bar { background: var(--synapse); }
.tools { display: flex; gap: 0.25rem; }

@media (max-width: 70rem) {
  .progress { order: 1; flex-basis: 100%; max-width: none; }
}

@media (max-width: 44rem) {
  header { gap: 0.2rem 0; padding-inline: 0.75rem; }
  h1 { font-size: 1rem; }
  hgroup p { display: none; }
  .tools { gap: 0; }
  .tools :global(button) { padding-inline: 0.6rem; }
}
