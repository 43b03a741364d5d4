.search { flex: 0 1 16rem }
.week-picker { --gap: 0.25rem; flex-wrap: nowrap }

.board :global(th:nth-child(n + 3)), .board :global(td.slot) { width: 6.5rem; padding-inline: 0.2rem; text-align: center }
.day > * { width: 100% }
.open { border: 1px solid var(--open-edge); background: var(--open-fill) }
.owed { border-color: var(--owed-edge); background: var(--owed-fill) }
.open:hover { border-color: var(--foreground) }
.ours { background: var(--primary); color: var(--primary-foreground) }

/* On a phone the table has no header, so each photographer gets a strip of labeled days. */
@media (max-width: 40rem) {
  .board :global(tr:has(.slot)) { display: grid; grid-template-columns: repeat(7, minmax(0, 1fr)); gap: 0.25rem 3px }
  .board :global(td) { grid-column: 1 / -1 }
  .board :global(td.slot) { display: block; grid-column: auto; width: auto; padding: 0 }
  .board :global(td.slot::before) { content: none }
  .day { display: grid; grid-template-rows: auto 2.75rem; gap: 2px; align-items: center; font-size: 0.75rem }
  .day::before { content: attr(data-weekday) " " attr(data-day); color: var(--muted-foreground) }
  .open, .ours { height: 100%; min-width: 0; padding: 0; font-size: inherit; line-height: 1.1; white-space: normal }
}
