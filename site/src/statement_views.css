.lines { display: grid; overflow-wrap: anywhere }
.lines small { color: var(--muted-foreground) }
.statement :global(td:first-child) { white-space: nowrap }
.amount { text-align: end }

/* On a phone's card, the assignment gets a line to itself. */
@media (max-width: 40rem) {
  .statement :global(td.wrap) { grid-column: 1 / -1; flex-basis: 100%; order: 1 }
}
