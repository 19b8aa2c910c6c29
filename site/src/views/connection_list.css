.toolbar { display: grid; grid-template-columns: minmax(0, 1fr) auto; gap: 0.5rem; margin-bottom: 0.5rem; }
.connections { max-height: 82cqw; font-size: 0.85rem; }
