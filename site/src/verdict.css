.outcome { margin: 0; font-weight: 600; }
.ways { display: grid; grid-template-columns: repeat(auto-fit, minmax(13rem, 1fr)); gap: 0.75rem; }

.way {
  display: grid;
  grid-template-columns: minmax(0, 1fr);
  gap: 0.15rem;
  padding: 0.7rem 0.85rem;
  border: 1px solid var(--border);
  border-radius: 10px;
  text-align: start;
}

.way:hover { border-color: var(--primary-text); }

.way[aria-pressed="true"] {
  border-color: var(--primary-text);
  box-shadow: 0 0 0 1px var(--primary-text);
  background: color-mix(in srgb, var(--primary) 8%, transparent);
}

.way-title { display: flex; align-items: center; gap: 0.4rem; min-height: 1.5rem; }
.way-title .badge { margin-inline-start: auto; }
.way .bar { height: 0.45rem; margin-block: 0.3rem; }

.shortages {
  margin: 0;
  padding: 0.6rem 0.85rem;
  border-radius: 10px;
  list-style: none;
  background: light-dark(#fbe9e4, #3a1a16);
}

.bar { display: flex; height: 0.9rem; border-radius: 4px; overflow: hidden; }
[data-share="parts"] { background: #d9963f; }
[data-share="leftovers"] { background: #3f93a8; }
[data-share="sawdust"] { background: #ead9ae; }
[data-share="waste"] { background: #5d544b; }

.account { display: grid; gap: 0.5rem; }
.account h3 { margin-top: 0.3rem; font-size: 1.05rem; }
.account dl { display: grid; grid-template-columns: repeat(auto-fit, minmax(7.2rem, 1fr)); gap: 0.4rem; margin: 0; }
.account dt { display: flex; align-items: center; gap: 0.4rem; color: var(--muted-foreground); font-weight: 400; }
.account dd { margin: 0; font-weight: 600; font-variant-numeric: tabular-nums; }
.account dd small { margin-inline-start: 0.2rem; font-weight: 400; color: var(--muted-foreground); }
.account p { margin: 0; font-size: 0.85rem; }
