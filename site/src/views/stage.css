.stage {
  position: relative;
  overflow: hidden;
  container-type: size;
  background: radial-gradient(ellipse at center, hsl(226 45% 9%), var(--night) 75%);
}

.stage :global(canvas) { position: absolute; inset: 0; width: 100%; height: 100%; }

.caption {
  position: absolute;
  inset: 0 0 auto;
  padding: 0.9rem 1.1rem 1.6rem;
  background: linear-gradient(var(--night) 20%, transparent);
  text-shadow: 0 0 6px var(--night), 0 0 3px var(--night);
  pointer-events: none;
}

.controls { position: absolute; right: 0.9rem; bottom: 0.8rem; display: flex; gap: 0.4rem; }
