@import "stet/look";

@palette { color: #1f5f73; gray: warm }

:root {
  --font-heading: "Iowan Old Style", "Palatino Linotype", Palatino, Georgia, serif;
  --font-size: 15px;

  --bench: #14272f;
  --teak: #b97a3c;
  --sapwood: #efdcae;
  --knot: #4b250d;
  --split: #8f1410;
}

html, body { background: light-dark(#f7f2e8, #0d1417); }

main {
  display: grid;
  grid-template-columns: minmax(0, 1fr);
  gap: 1.25rem;
  max-width: 90rem;
  margin-inline: auto;
  padding: 1rem clamp(0.6rem, 2.2vw, 2rem) 3rem;
}

.masthead { display: flex; flex-wrap: wrap; align-items: center; justify-content: space-between; gap: 0.5rem 1rem; }
.masthead h1 { font-size: 1.9rem; }

.number-field { width: 4.2rem; text-align: end; font-variant-numeric: tabular-nums; }
