.name { display: flex; align-items: center; gap: 0.5rem; }
.name input { width: 100%; min-width: 6rem; }
.parts :global(:is(td, th)) { padding: 0.2rem 0.35rem; }
.parts :global(:is(input, select)) { min-height: 2rem; padding-block: 0; }

.shop { display: flex; flex-wrap: wrap; gap: 0.5rem 1.5rem; color: var(--muted-foreground); }
.shop span { display: flex; flex-wrap: wrap; align-items: center; gap: 0.4rem; }
.shop :global(input) { width: 3.6rem; }

/* On a phone a part takes two lines, with its name above the fields that the headings are for. */
@media (max-width: 640px) {
  .parts :global(tr) { display: grid; grid-template-columns: repeat(4, minmax(0, 1fr)) 4.2rem 2.4rem; }
  .parts :global(:is(table, thead, tbody)) { display: block; min-width: 0; }
  .parts :global(:is(td, th)) { width: auto; min-width: 0; height: auto; padding-inline: 0.15rem; text-align: start; }
  .parts :global(:is(td:first-child, td:last-child)) { grid-row: 1; padding-top: 0.5rem; border: 0; }
  .parts :global(td:first-child) { grid-column: 1 / 6; }
  .parts :global(td:last-child) { grid-column: 6; }
  .parts :global(:is(td, th):nth-child(6)) { grid-column: 5 / 7; }
  .parts :global(:is(th:first-child, th:last-child)) { display: none; }
  .parts :global(td :is(input, select)) { width: 100%; }
  .parts :global(td:only-child) { grid-column: 1 / 7; }
}
