.owed-days {
  padding: 1.25rem;
  border: 1px solid var(--owed-edge);
  border-radius: var(--radius);
  background: color-mix(in oklab, var(--owed-fill) 45%, var(--background));
}

ul { display: grid; grid-template-columns: repeat(auto-fill, minmax(15rem, 1fr)); gap: 0.75rem; margin: 0; padding: 0 }
@media (max-width: 40rem) {
  ul { grid-template-columns: none; grid-auto-flow: column; grid-auto-columns: minmax(16rem, 1fr); overflow-x: auto }
}

.card { display: flex; flex-direction: column; gap: 0.75rem; padding: 1rem }
.card .row { flex-wrap: nowrap }
.card button { margin-top: auto }
.who { display: grid; min-width: 0; overflow-wrap: anywhere }
