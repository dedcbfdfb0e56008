.toolbar { display: flex; flex-wrap: wrap; align-items: center; gap: 0.5rem 0.75rem; margin: 0.75rem 0 0.4rem; }
.zoom { display: flex; margin-inline-start: auto; }
.segmented { background: #0b181d; }
.segmented [aria-pressed="true"] { background: #35535f; }

.swatch { width: 0.9em; height: 0.9em; border-radius: 50%; box-shadow: 0 0 0 1.5px var(--teak); }
.swatch.knot { background: var(--knot); }
.swatch.sapwood { background: var(--sapwood); }
.swatch.split { background: var(--split); }

.tip {
  width: calc(5px + var(--reach) * 5px);
  aspect-ratio: 1;
  border-radius: 50%;
  background: currentColor;
}

.hint { margin: 0; font-size: 0.85rem; color: var(--muted-foreground); }

.canvas { position: absolute; inset: 0; z-index: 2; cursor: crosshair; touch-action: none; user-select: none; }
.canvas[data-tool="hand"] { cursor: default; touch-action: auto; }
.wet-paint { display: block; width: 100%; height: 100%; pointer-events: none; }

.wet.knot { fill: var(--knot); }
.wet.sapwood { fill: var(--sapwood); }
.wet.split { fill: var(--split); }
.wet.eraser { fill: var(--teak); }

.cursor { fill: #fff3; stroke: #fff; stroke-width: 1.5; vector-effect: non-scaling-stroke; }
.cursor.from-behind { fill: none; stroke-dasharray: 3 3; }

@media (max-width: 640px) {
  .segmented button { gap: 0.35rem; padding-inline: 0.45rem; font-size: 0.9rem; }
}
