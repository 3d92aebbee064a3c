.functions { display: flex; flex-direction: column; height: 100% }

/* The search box sits beside the tabs. */
.functions > :global(:has(> input), input) {
  position: absolute;
  top: 0.25rem;
  right: 0.6rem;
  width: min(14rem, 45%);
}

.search { height: 1.8rem; min-height: 0; font-size: 0.8rem }
.baseline-note { margin: 0.5rem 0.75rem; font-size: 0.78rem }

.ranks { --row-height: 1.8rem; flex: 1; min-height: 0; margin: 0; padding-inline: 0.75rem; border: 0; border-radius: 0 }
.ranks :global(:is(td, th)) { height: var(--row-height); padding-block: 0; font-size: 0.8rem }

/* The line for the found functions stays under the header, and a focused row stays clear of it. */
.together { position: sticky; top: var(--row-height); z-index: 1 }
.ranks:has(.together) { scroll-padding-top: calc(2 * var(--row-height) + 4px) }

.together td {
  border-bottom: 1px solid var(--muted-foreground);
  background: color-mix(in oklab, var(--foreground) 7%, var(--background));
}

.together td:first-child { padding-inline: 0.4rem 0; font-weight: 600; line-height: 1.1; white-space: normal }

.pick { display: flex; justify-content: start; width: 100% }
.pick:hover:enabled { text-decoration: underline }
.amount { display: grid; grid-template-columns: 1fr 3.5rem; gap: 0.25rem }

.tight .ranks :global(:is(td, th):not(:first-child)) { padding-inline: 0.375rem }
.tight .amount { grid-template-columns: 1fr }
.tight .count { display: none }
