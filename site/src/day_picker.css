.picker, .row { --gap: 0.4rem }
.days { display: grid; grid-template-columns: repeat(7, minmax(0, 1fr)); gap: 3px; text-align: center }

.day {
  display: grid;
  place-content: center;
  gap: 0;
  height: 2.5rem;
  padding: 0;
  border: 1px solid var(--open-edge);
  border-radius: var(--radius);
  background: var(--open-fill);
  line-height: 1.1;
  text-align: center;
  opacity: 1;
}

.day span { font-size: 0.65rem; font-weight: 600 }
.day.owed { border-color: var(--owed-edge); background: var(--owed-fill) }
.day:disabled { border-color: transparent; background: none; color: var(--muted-foreground) }
.day[aria-pressed=true] { background: var(--primary); color: var(--primary-foreground) }
.day.owed[aria-pressed=true] { border-width: 3px }
.day:enabled:hover { border-color: var(--foreground) }
