svg { display: block; width: 100%; height: auto; margin-top: 0.8rem; overflow: visible; }
rect { fill: var(--background); stroke: currentColor; }
text { fill: currentColor; font-size: 9.5px; font-weight: 600; text-anchor: middle; }

.wire { opacity: 0.55; }
.wire path { fill: none; stroke: currentColor; transition: stroke-width 0.6s; }
.wire circle { fill: currentColor; }

.proposed { opacity: 1; }
.proposed path { stroke: var(--second); stroke-dasharray: 4 3; }
.proposed circle { fill: var(--second); }
