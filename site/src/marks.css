.marks { position: absolute; inset: 0; pointer-events: none; }
[data-area] { position: absolute; }

.part, .leftover { overflow: hidden; }

/* A label is laid out in the room that its mark has on the screen, however far that's magnified. */
:global(.room) {
  position: absolute;
  top: 0;
  left: 0;
  width: calc(100% * var(--magnified, 1));
  height: calc(100% * var(--magnified, 1));
  scale: calc(1 / var(--magnified, 1));
  transform-origin: 0 0;
  container-type: size;
  display: grid;
  place-items: center;
}

.part {
  box-shadow: inset 0 0 0 1.5px hsl(var(--hue) 85% 78%);
}

.part.seen {
  background: #ffc26b4d;
  box-shadow: inset 0 0 0 2.5px hsl(var(--hue) 85% 72%), inset 0 0 14px 2px hsl(var(--hue) 85% 70% / 0.7);
}

/* Only the blank's margins are tinted, so the wood in its part shows as it is. */
.blank, .sample.trim {
  --tint: hsl(var(--hue) 70% 62% / 0.5);
  background-image:
    linear-gradient(90deg, var(--tint) calc(var(--end) * 100%), transparent 0 calc(100% - var(--end) * 100%), var(--tint) 0),
    linear-gradient(var(--tint) calc(var(--edge) * 100%), transparent 0 calc(100% - var(--edge) * 100%), var(--tint) 0);
}

.sample.trim { --hue: 200; --end: 0.2; --edge: 0.2; }

.leftover, .kept { outline: 1.5px dashed #fff8e6; outline-offset: -3px; }
.waste, .lost { background-image: repeating-linear-gradient(135deg, #14272f99 0 1.2px, #14272f26 1.2px 6px); }

.label {
  position: relative;
  display: flex;
  align-items: center;
  gap: 0.3em;
  max-width: 96cqw;
  padding: 0 0.4em;
  border-radius: 3px;
  font-size: clamp(9px, 62cqh, var(--label-size, 12.5px));
  line-height: 1.25;
  white-space: nowrap;
  color: #20160b;
  background: hsl(var(--hue) 85% 93% / 0.92);
}

.label b { overflow: hidden; text-overflow: ellipsis; font-weight: 600; }
.label :global(svg) { flex: none; width: 1em; height: 1em; }
.leftover .label { color: #fff8e6; background: #2a190a99; }

@container (width < 150px) { .size { display: none; } }
@container (width < 30px) or (height < 11px) { .label { display: none; } }

.kerf { min-width: 1px; min-height: 1px; background: #120a04; }

.cut-number {
  position: absolute;
  z-index: 1;
  left: 50%;
  top: 50%;
  translate: -50% -50%;
  min-width: 15px;
  border-radius: 8px;
  font-size: 9.5px;
  font-weight: 700;
  line-height: 15px;
  text-align: center;
  color: #fff;
  background: #120a04;
}

/* Neighbours take different lanes, so that the numbers of two close cuts don't hide each other. */
.rip .cut-number { left: min(20% + var(--lane) * 20%, 12px + var(--lane) * 15px); }
.crosscut .cut-number { top: calc(35% + mod(var(--lane), 2) * 30%); }

.legend { display: flex; flex-wrap: wrap; gap: 0.2rem 1rem; margin: 0; padding: 0; font-size: 0.8rem; color: var(--muted-foreground); }
.legend li { display: flex; align-items: center; gap: 0.35rem; margin: 0; }
.sample { width: 22px; height: 15px; background-color: var(--teak); }

.sample.runs-on { border: 1px dashed var(--split); background-image: linear-gradient(var(--run-on) 0 0); }

.sample.numbered {
  width: 15px;
  border-radius: 50%;
  font-size: 9.5px;
  line-height: 15px;
  text-align: center;
  color: #fff;
  background: #120a04;
}
