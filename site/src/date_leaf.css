.leaf {
  display: grid;
  flex: none;
  width: 3.1rem;
  overflow: hidden;
  border: 1px solid var(--border);
  border-radius: var(--radius);
  background: var(--card);
  font-size: 0.7rem;
  text-align: center;
}

.month { background: var(--foreground); color: var(--background); letter-spacing: 0.06em; text-transform: uppercase }
b { font: 700 1.35rem / 1.15 var(--font-heading) }
.year { border-top: 1px solid var(--border); font-weight: 700 }
