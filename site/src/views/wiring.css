.wiring {
  grid-area: wiring;
  container-type: inline-size;
  overflow-y: auto;
  padding: 0.55rem 0.9rem;
  border-left: 1px solid var(--border);
}

header { display: flex; align-items: center; justify-content: space-between; margin-bottom: 0.5rem; }
.forms :global([role="tab"]) { height: 1.9rem; min-height: 0; padding-block: 0; font-size: 0.85rem; }
.form { margin: 0; padding: 0; }
h2 { font-size: 1rem; margin: 0; }
h3 { font-size: 0.9rem; margin: 0.7rem 0 0.4rem; }
p { margin: 0; font-size: 0.85rem; }

h3::before {
  content: "";
  display: inline-block;
  width: 0.8em;
  height: 0.8em;
  margin-right: 0.45em;
  border: 1.5px solid var(--second);
  border-radius: 2px;
}

.changes { display: grid; grid-template-columns: 1fr 1fr; gap: 0.3rem; margin: 0; padding: 0; }

.changes li {
  display: flex;
  justify-content: space-between;
  margin: 0;
  padding: 0.3rem 0.5rem;
  border-radius: 5px;
  background: var(--card);
  font-size: 0.8rem;
  white-space: nowrap;
}

.changes b { color: var(--second); }
.changes small { font-size: inherit; color: var(--muted-foreground); }
