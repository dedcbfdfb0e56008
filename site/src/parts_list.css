.name { display: flex; align-items: center; gap: 0.5rem; }
.name input { width: 100%; min-width: 6rem; }
.parts :global(:is(td, th)) { padding: 0.2rem 0.25rem; }
.parts :global(td .number-field) { width: 3.5rem; padding-inline: 0.4rem; }
.parts :global(:is(input, select)) { min-height: 2rem; padding-block: 0; }

.shop { display: flex; flex-wrap: wrap; gap: 0.5rem 1.5rem; color: var(--muted-foreground); }
.shop span { display: flex; flex-wrap: wrap; align-items: center; gap: 0.4rem; }
.shop :global(input) { width: 3.6rem; }

.allowances { column-gap: 1rem; }
.allowances > :first-child { width: 100%; }
.allowances :global(input) { width: 3.1rem; }

/* On a phone a part takes two lines, with its name and its faces above its numbers. */
@media (max-width: 640px) {
  .parts :global(tr) { display: grid; grid-template-columns: repeat(3, minmax(0, 2fr)) minmax(0, 1fr) 2.4rem; }
  .parts :global(:is(table, thead, tbody)) { display: block; min-width: 0; }
  .parts :global(:is(td, th)) { width: auto; min-width: 0; height: auto; padding-inline: 0.15rem; text-align: start; }
  .parts :global(:is(td, th):is(:first-child, :nth-child(6), :last-child)) { grid-row: 1; padding-top: 0.5rem; border: 0; box-shadow: none; }
  .parts :global(:is(td, th):first-child) { grid-column: 1 / 3; }
  .parts :global(:is(td, th):nth-child(5)) { grid-column: 4 / 6; }
  .parts :global(:is(td, th):nth-child(6)) { grid-column: 3 / 5; }
  .parts :global(:is(td, th):last-child) { grid-column: 5; }
  .parts :global(td :is(input, select, .number-field)) { width: 100%; }
  .parts :global(td:only-child) { grid-column: 1 / 6; }
}
