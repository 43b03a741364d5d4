.ladder { display: flex; flex-direction: column; gap: 2px; margin: 0 }

/* Each rung is a bar, filled to the fee's share of the day rate. */
.ladder > div {
  display: flex;
  justify-content: space-between;
  gap: 1rem;
  padding: 0.4rem 0.75rem;
  border-radius: 3px;
  background: linear-gradient(var(--owed-fill) 0 0) no-repeat var(--muted);
}

dt { color: var(--foreground); font: inherit }
dd { margin: 0; font-weight: 600; font-variant-numeric: tabular-nums }
