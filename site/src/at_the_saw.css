.saw { width: min(84rem, 100vw - 1rem); max-width: none; background: var(--bench); color: var(--foreground); }
.saw header { display: flex; align-items: center; justify-content: space-between; }
.saw :global(.zoomable-frame) { container-type: inline-size; background: #0b181d; border-radius: 10px; }

.loose-pieces { width: 100cqw; }
.pattern { position: absolute; width: 0; height: 0; }

/* The margins leave room for the pieces to drift. */
.spread {
  --board-width: min(90cqw, 32dvh * var(--length) / var(--width));
  position: relative;
  width: var(--board-width);
  aspect-ratio: var(--length) / var(--width);
  margin-inline: auto;
  border-block: calc(2.6rem + 0.2 * var(--board-width) * var(--width) / var(--length)) solid transparent;
  box-sizing: content-box;
}

.drifting {
  position: absolute;
  inset: 0;
  translate: calc(var(--x) * 4%) calc(var(--y) * 22%);
  animation: drift 0.6s ease-out;
  transition: opacity 0.3s;
}

@keyframes drift {
  from { translate: calc(var(--from-x) * 4%) calc(var(--from-y) * 22%); }
}

.busy .drifting:not(.in-hand) { opacity: 0.5; }
.in-hand { z-index: 1; }
.in-hand .cutout { box-shadow: 0 0 0 2px #fff8e6, 0 6px 18px #000a; }

/* These don't follow the zoom, or each piece's copy of the grain would be styled again with it. */
.cutout svg { --magnified: 1; --label-size: 0; display: block; width: 100%; height: 100%; }

.chalk {
  position: absolute;
  right: 0.4em;
  bottom: 0.15em;
  font-size: clamp(9px, 60cqh, 15px);
  font-weight: 700;
  line-height: 1.2;
  white-space: nowrap;
  color: #fff;
  text-shadow: 0 0 4px #000;
}

@container (width < 60px) or (height < 10px) { .chalk { display: none; } }

.blade { min-width: 3px; min-height: 3px; background: #ff3b2a; box-shadow: 0 0 0 1px #fff; }
.blade.rip { transform-origin: left; animation: rip 0.7s ease-in-out; }
.blade.crosscut { transform-origin: top; animation: crosscut 0.7s ease-in-out; }
@keyframes rip { from { scale: 0 1; } }
@keyframes crosscut { from { scale: 1 0; } }

/* A dimension line runs from the edge that's measured from to the blade. */
.measure { display: grid; place-items: center; place-content: center; }
.measure.rip { background: linear-gradient(#fff, #fff) center / 2px 100% no-repeat; }
.measure.crosscut { background: linear-gradient(#fff, #fff) center / 100% 2px no-repeat; }
.measure span { z-index: 1; padding: 0 0.4em; border-radius: 4px; font-size: 0.85rem; font-weight: 700; color: #14272f; background: #fff; }

.instruction { margin: 1rem 0; text-align: center; }
.instruction p { margin: 0; color: var(--muted-foreground); }
.instruction .order { margin: 0.15rem 0; font-size: clamp(1.15rem, 3vw, 2rem); font-weight: 700; color: var(--foreground); }
.instruction .turning { max-height: 7.5em; overflow-y: auto; font-weight: 600; color: var(--foreground); }

.controls { display: flex; flex-wrap: wrap; align-items: center; justify-content: center; gap: 0.6rem; }
.controls input { flex: 1 1 12rem; max-width: 30rem; }

@media (prefers-reduced-motion: reduce) {
  .drifting, .blade.rip, .blade.crosscut { animation: none; }
}

.saw::backdrop { background: #04090bd9; }

@media (max-width: 640px) {
  .saw { padding-inline: 0.6rem; }
  .loose-pieces { --label-size: min(9px * var(--magnified), 12.5px); }
  .chalk { display: none; }
}
