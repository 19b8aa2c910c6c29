h2 { font-size: 1.3rem; margin: 0; }
hgroup p { margin: 0.15rem 0 0; color: var(--muted-foreground); }
hgroup b { color: var(--synapse); }
.first { color: var(--first); }
.second { color: var(--second); }
.further { color: var(--further); }

.gauges { display: grid; grid-template-columns: repeat(3, 1fr); gap: 1.25rem; margin: 0; }
.gauge { display: grid; grid-template-columns: 1fr auto; gap: 0.15rem 0.25rem; font-size: 0.8rem; }
.gauge dt { color: var(--muted-foreground); font-weight: 400; }
.gauge dd { margin: 0; }
.good { --tone: var(--good); }
.fair { --tone: var(--fair); }
.poor { --tone: var(--poor); }
.rating { color: var(--tone); font-weight: 600; }
.reading { grid-column: 1 / -1; font-size: 1.05rem; font-weight: 600; white-space: nowrap; }
.meter { grid-column: 1 / -1; height: 5px; border-radius: 3px; background: var(--border); }
.meter i { display: block; height: 100%; border-radius: 3px; background: var(--tone); transition: width 0.4s; }

.choices { display: flex; flex-wrap: wrap; align-items: center; gap: 0.25rem 0.4rem; min-height: 1.9rem; }
.choices span { font-size: 0.8rem; color: var(--muted-foreground); }
.choices button { white-space: nowrap; font-size: 0.8rem; }
.rivals button { color: hsl(250 70% 84%); background: hsl(250 24% 24%); }
.rivals button:hover { background: hsl(250 24% 32%); }
.leads button { color: var(--further); background: hsl(140 30% 17%); }
.leads button:hover { background: hsl(140 30% 24%); }

.answers { display: grid; grid-template-columns: 1fr auto 1fr; gap: 0.6rem; }
.answers button { min-height: 2.75rem; font-size: 1rem; justify-content: center; }
.answers kbd { padding: 0 0.35em; border: 1px solid; background: none; color: inherit; font-size: 0.7rem; opacity: 0.65; }

@media (hover: none), (max-width: 30rem) {
  .answers kbd { display: none; }
}

@media (max-width: 30rem) {
  h2 { font-size: 1.1rem; }
  hgroup p { font-size: 0.85rem; }
  .gauges { gap: 0.75rem; }
  .reading { font-size: 0.95rem; }
  .choices button { padding-inline: 0.4rem; }
}
