.help { width: min(46rem, 100vw - 1rem); max-width: none; }
.help header { display: flex; align-items: center; justify-content: space-between; }
.help ol { display: grid; align-content: start; gap: 0.6rem; margin: 0; padding-inline-start: 1.3rem; list-style: decimal; }
.help p { margin-top: 0.75rem; font-size: 0.9rem; }
