.owed-days {
  padding: 1.25rem;
  border: 1px solid var(--owed-edge);
  border-radius: var(--radius);
  background: color-mix(in oklab, var(--owed-fill) 45%, var(--background));
}

ul { display: grid; grid-template-columns: repeat(auto-fill, minmax(15rem, 1fr)); gap: 0.75rem; margin: 0; padding: 0 }
.card { display: flex; flex-direction: column; gap: 0.75rem; padding: 1rem }
.card .row { flex-wrap: nowrap }
.card button { margin-top: auto }
.who { display: grid; min-width: 0; overflow-wrap: anywhere }

.saving { display: flex; flex-direction: column; gap: 0.15rem; margin: 0 }
.saving > div { display: flex; justify-content: space-between; gap: 1rem }
.saving dd { margin: 0; font-variant-numeric: tabular-nums }
.sum { padding-top: 0.25rem; border-top: 1px solid var(--border) }
.sum > * { color: var(--foreground); font-weight: 600 }
