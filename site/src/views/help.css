.help { width: 44rem; max-width: calc(100vw - 1.5rem); font-size: 0.92rem; }
h2 { outline: none; }
h3 { margin: 0 0 0.4rem; font-size: 0.95rem; }
p { margin: 0.5rem 0 1rem; }
.columns { --column-width: 16rem; --gap: 0 2rem; }
footer { display: flex; justify-content: end; }

.kinds { list-style: none; margin: 0; padding: 0; columns: 16rem; column-gap: 2rem; }
.kinds li { margin: 0 0 0.2rem; break-inside: avoid; }

.legend { list-style: none; margin: 0; padding: 0; }
.legend li { display: flex; align-items: center; gap: 0.6rem; margin: 0.2rem 0; }
.legend li::before { content: ""; flex: none; width: 1.6rem; height: 0.5rem; border-radius: 1rem; background: var(--swatch); }
.legend .synapse::before { width: 0.5rem; margin-inline: 0.55rem; }
.first { --swatch: var(--first); }
.second { --swatch: var(--second); }
.further { --swatch: hsl(130 45% 44%); }
.rival { --swatch: hsl(250 24% 50%); }
.synapse { --swatch: var(--synapse); }
