.stage {
  background: var(--bench);
  color: var(--foreground);
  border-radius: 14px;
  padding: 0.6rem 1.25rem 1rem;
}

.board-tabs { display: flex; flex-wrap: wrap; align-items: center; gap: 0.25rem 0.5rem; }
.board-tabs :global([role="tablist"]) { max-width: 100%; overflow-x: auto; }
.opened { flex: none; width: 8px; height: 8px; border-radius: 50%; background: #ffc26b; }

/* A mark takes no room, so the tabs don't move from under the pointer when a plan arrives. */
.board-tabs :global([role="tab"]) { position: relative; }
.board-tabs :global([role="tab"]) .opened { position: absolute; top: 4px; right: 2px; }

.to-fetch { display: flex; align-items: center; gap: 0.4rem; margin: 0; font-size: 0.85rem; color: var(--muted-foreground); }
.board-size { display: flex; align-items: center; gap: 0.4rem; margin-inline-start: auto; color: var(--muted-foreground); }
.board-size :global(input) { background: #0b181d; }
.viewport { overflow: auto; padding-bottom: 0.5rem; }

/* A short, wide board is drawn smaller, so that both of its faces fit in the window. */
.faces {
  width: calc(min(100%, 15rem * var(--length) / var(--width)) * var(--zoom, 1));
  margin-inline: auto;
}

.face {
  position: relative;
  aspect-ratio: var(--length) / var(--width);
  box-shadow: 0 3px 8px #0007;
}

.hinge {
  display: flex;
  flex-wrap: wrap;
  gap: 0 1.5rem;
  margin: 0.4rem 0;
  font-size: 0.78rem;
  color: var(--muted-foreground);
}

.ruler { position: relative; height: 1.35rem; font-size: 0.7rem; color: var(--muted-foreground); }

.ruler span {
  position: absolute;
  bottom: 3px;
  padding-left: 4px;
  border-left: 1px solid currentColor;
  line-height: 1.2;
  white-space: nowrap;
}

/* Marks that are out of date fade, since they may lie over a flaw that has just been painted. */
.overlay { transition: opacity 0.2s; }
.overlay.stale, .to-fetch.stale, .board-tabs .stale { opacity: 0.25; }

.footnotes { display: flex; flex-wrap: wrap; align-items: center; justify-content: space-between; gap: 0.3rem 1.5rem; }

@media (max-width: 640px) {
  .stage { padding-inline: 0.75rem; --label-size: 10.5px; }
}
