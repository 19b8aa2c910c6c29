.stage {
  position: relative;
  overflow: hidden;
  container-type: size;
  background: radial-gradient(ellipse at center, hsl(226 45% 9%), var(--night) 75%);
}

.stage :global(canvas) {
  position: absolute;
  inset: 0;
  width: 100%;
  height: 100%;
  cursor: grab;
  touch-action: none;
  outline-offset: -2px;
}

.stage :global(canvas:active) { cursor: grabbing; }

.caption {
  position: absolute;
  inset: 0 0 auto;
  padding: 0.9rem 1.1rem 2rem;
  background: linear-gradient(var(--night), hsl(226 45% 6% / 0.8) 65%, transparent);
  text-shadow: 0 0 6px var(--night), 0 0 3px var(--night);
  pointer-events: none;
}

footer {
  position: absolute;
  inset: auto 0 0;
  display: flex;
  align-items: end;
  justify-content: space-between;
  padding: 0.8rem 1.1rem;
  pointer-events: none;
}

.scale { margin: 0; border-bottom: 2px solid; font-size: 0.75rem; white-space: nowrap; }
.controls { display: flex; align-items: center; gap: 0.4rem; pointer-events: auto; }
.controls > [aria-pressed="true"] { color: var(--first); }
