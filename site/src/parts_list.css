.name { display: flex; align-items: center; gap: 0.5rem; }
.name input { width: 100%; min-width: 6rem; }
.parts :global(:is(td, th)) { padding: 0.2rem 0.35rem; }
.parts :global(:is(input, select)) { min-height: 2rem; padding-block: 0; }

.shop { display: flex; flex-wrap: wrap; gap: 0.5rem 1.5rem; color: var(--muted-foreground); }
.shop span { display: flex; flex-wrap: wrap; align-items: center; gap: 0.4rem; }
.shop :global(input) { width: 3.6rem; }
