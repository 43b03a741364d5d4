.calendar { display: grid; grid-template-columns: repeat(7, minmax(0, 1fr)); gap: 4px }
.weekday { padding-inline: 0.5rem }

.day {
  display: flex;
  flex-direction: column;
  align-items: start;
  gap: 0;
  height: 5.5rem;
  padding: 0.5rem;
  border: 1px solid var(--border);
  border-radius: var(--radius);
  font-size: 0.8rem;
  line-height: 1.3;
  opacity: 1;
}

.day > * { max-width: 100%; overflow: hidden; text-overflow: ellipsis; white-space: nowrap }
.day time { margin-bottom: auto; font-size: 1rem; font-weight: 600 }
.day[aria-current] time { border-bottom: 2px solid }
.day:disabled { border-color: transparent; background: var(--muted); color: var(--muted-foreground) }
.day[aria-pressed=true] { border-color: var(--open-edge); background: var(--open-fill); color: var(--foreground) }
.day.owed { background: var(--owed-fill); color: var(--foreground) }
.day.owed[aria-pressed=true] { border-color: var(--owed-edge) }
.day.booked { background: var(--primary); color: var(--primary-foreground) }
.day:enabled:hover { border-color: var(--foreground) }

.coming-day { display: flex; align-items: center; gap: 0.75rem; margin-top: 0.5rem }
.coming-day small { display: block }

@media (max-width: 40rem) {
  .day { height: 4rem; padding: 0.25rem; font-size: 0.7rem }
}
