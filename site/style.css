@import "stet/look";

@palette { color: #1f5f73; gray: warm }

:root {
  --font-heading: "Iowan Old Style", "Palatino Linotype", Palatino, Georgia, serif;
  --font-size: 15px;

  --background: light-dark(#fffdf9, #131e23);
  --card: light-dark(#fffdf9, #131e23);
  --popover: light-dark(#fffdf9, #18262c);

  --bench: #14272f;
  --teak: #b97a3c;
  --sapwood: #efdcae;
  --knot: #4b250d;
  --split: #8f1410;
  --run-on: #ff8f9e99;
}

html, body { background: light-dark(#f7f2e8, #0a1114); }

main {
  display: grid;
  grid-template-columns: minmax(0, 1fr);
  gap: 1.25rem;
  max-width: 90rem;
  margin-inline: auto;
  padding: 1rem clamp(0.6rem, 2.2vw, 2rem) 3rem;
}

.masthead { display: flex; flex-wrap: wrap; align-items: center; justify-content: space-between; gap: 0.5rem 1rem; }
.masthead h1 { font-size: 1.9rem; }
.masthead .title { display: flex; align-items: center; gap: 0.8rem; }

.number-field { width: 3.9rem; text-align: end; font-variant-numeric: tabular-nums; }

.desk, .desk-column { display: grid; grid-template-columns: minmax(0, 1fr); gap: 1.25rem; align-items: start; }

@media (width >= 79rem) {
  .desk { grid-template-columns: minmax(0, 24fr) minmax(0, 25fr); }
}

/* In one column, the leftovers come after the cuts that make them. */
@media (width < 79rem) {
  .desk-column { display: contents; }
  .leftovers { order: 1; }
}

.panel {
  display: grid;
  grid-template-columns: minmax(0, 1fr);
  gap: 0.8rem;
  padding: 1rem 1.25rem 1.25rem;
  border: 1px solid var(--border);
  border-radius: 14px;
  background: var(--card);
}

.panel > header { display: flex; flex-wrap: wrap; align-items: center; justify-content: space-between; gap: 0.5rem; }
.panel h2 { font-size: 1.3rem; }

/* A part has the same color wherever it appears. */
.part-dot { flex: none; width: 0.7em; height: 0.7em; border-radius: 3px; background: hsl(var(--hue) 70% 58%); }

/* Figures that are out of date fade, unless the new ones come almost at once. */
.panel.stale > :not(header) { opacity: 0.4; transition: opacity 0.2s 0.3s; }

.compact { font-size: 0.9rem; }
.compact :is(td, th) { height: auto; padding: 0.35rem 0.5rem; }
.compact td.wrap { min-width: 0; }

@media (max-width: 640px) {
  .masthead h1 { font-size: 1.5rem; }
  .panel { padding-inline: 0.75rem; }
  .compact { font-size: 0.82rem; }
  .compact :is(td, th) { padding-inline: 0.2rem; white-space: normal; }
  .compact th button { white-space: normal; text-align: inherit; }

  /* A sorting arrow takes room even while it's hidden, and six columns have none to spare. */
  .compact th { font-size: inherit; }
  .compact th:not([aria-sort="ascending"], [aria-sort="descending"]) svg { display: none; }
}

@media print {
  html, body { background: none; }
  main:has(> dialog[open]) > :not(dialog) { display: none; }

  /* On paper, nothing would say that a plan had been out of date. */
  .stale { visibility: hidden; }
}

.actions { --gap: 0.25rem; }
.job-menu { --popover-width: 16rem; padding: 0.35rem; }
.job-menu button { display: flex; justify-content: start; width: 100%; margin: 0; }
