.week-picker { --gap: 0.25rem; flex-wrap: nowrap }
.board :global(td.slot) { padding-inline: 0.25rem; text-align: center }
.open { width: 100%; border-color: var(--open-edge); background: var(--open-fill) }
.owed { border-color: var(--owed-edge); background: var(--owed-fill) }
.open:hover { border-color: var(--foreground) }
