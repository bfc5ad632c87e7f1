.summary { display: grid; grid-template-columns: repeat(5, minmax(0, 1fr)); gap: 0; margin: 0; }

.summary > div {
  display: grid;
  grid-template-columns: auto minmax(0, 1fr);
  align-items: baseline;
  gap: 0 .5rem;
  padding: .45rem .9rem;
}

.summary > div + div { border-left: 1px solid var(--border); }

dt { grid-column: 1 / -1; }
dd { margin: 0; }

dt, .note {
  overflow: hidden;
  text-overflow: ellipsis;
  white-space: nowrap;
  font-size: .75rem;
  color: var(--muted-foreground);
}

.amount { font-size: 1.35rem; font-weight: 700; line-height: 1.2; white-space: nowrap; }
.figure-late .amount { color: var(--late); }
:is(.figure-idle, .figure-blocked) .amount { color: var(--wasted); }
.zero:not(.figure-cost) .amount { color: var(--good); }

.difference { margin-right: .5rem; font-size: .85rem; font-weight: 700; color: var(--late); }
.difference.better { color: var(--good); }
.difference.neutral, .figure-cost .difference { color: var(--foreground); }

@media (max-width: 46rem) {
  .summary { grid-template-columns: repeat(6, minmax(0, 1fr)); }
  .summary > div { grid-column: span 2; }
  .summary > div + div { border-left: 0; }
  .summary > :is(.figure-idle, .figure-blocked) { grid-column: span 3; order: 1; }
  .amount { font-size: 1.1rem; }
  .figure-cost .note { display: none; }
}
