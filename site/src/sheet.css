.sheet { width: min(64rem, 100vw - 1rem); max-width: none; print-color-adjust: exact; }
.sheet > header { display: flex; align-items: start; justify-content: space-between; gap: 1rem; }
.buttons { display: flex; gap: 0.4rem; }

section { display: grid; grid-template-columns: minmax(0, 1fr); gap: 0.75rem; margin-top: 1.5rem; }
.blanks { margin-bottom: 1.5rem; }
.blanks p, .rack-list p { margin: 0; }
.drawings { break-inside: avoid; }
figure { width: min(100%, 14rem * var(--length) / var(--width)); margin: 0.4rem 0 0; }
figcaption { margin: 0 0 0.3rem; font-size: 0.8rem; color: var(--muted-foreground); }
.drawing { position: relative; aspect-ratio: var(--length) / var(--width); }

@media print {
  /* Paler wood saves ink, and lets the marks stand out. */
  .sheet { --teak: #ecd0a4; --sapwood: #fffdf4; --label-size: 9.5px; width: auto; }
  .buttons { display: none; }
  .marked-board + .marked-board { break-before: page; }
}
