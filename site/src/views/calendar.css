.calendar {
  --dates-height: 1.9rem;
  --lane-height: 5.4rem;
  --rota-height: 1.3rem;
  overflow: hidden;
}

header {
  display: flex;
  flex-wrap: wrap;
  align-items: center;
  gap: .25rem .75rem;
  padding: .35rem .5rem;
}

.pager { display: flex; }

.legend {
  display: flex;
  flex-wrap: wrap;
  gap: 0 .9rem;
  margin: 0 0 0 auto;
  padding: 0;
  list-style: none;
  font-size: .75rem;
  color: var(--muted-foreground);
}

.legend li { display: flex; align-items: center; gap: .35rem; margin: 0; }
.legend i { width: .8rem; height: .8rem; border: 1px solid var(--border); border-radius: 3px; }

.chart {
  display: grid;
  grid-template-columns: 5.5rem minmax(0, 1fr);
  border-top: 1px solid var(--border);
}

.scroller { overflow-x: auto; }
.sheet { user-select: none; }

.row-names { padding-top: var(--dates-height); border-right: 1px solid var(--border); }
.row-names * { overflow: hidden; text-overflow: ellipsis; white-space: nowrap; }

.printer {
  display: grid;
  align-content: center;
  height: var(--lane-height);
  padding-left: .75rem;
  border-top: 1px solid var(--border);
  line-height: 1.3;
}

.printer small { font-size: .72rem; color: var(--muted-foreground); }

.person {
  height: var(--rota-height);
  padding-left: .75rem;
  border-top: 1px solid var(--border);
  font-size: .75rem;
  line-height: var(--rota-height);
}

.dates {
  display: grid;
  grid-auto-flow: column;
  grid-auto-columns: minmax(0, 1fr);
  height: var(--dates-height);
}

.date {
  display: flex;
  align-items: center;
  justify-content: space-between;
  padding: 0 .35rem;
  font-size: .75rem;
  font-weight: 600;
  white-space: nowrap;
}

.date + .date { border-left: 1px solid var(--border); }
.date.weekend { color: var(--muted-foreground); font-weight: 400; }
.date.today { color: var(--primary-text); }
.due { display: flex; color: var(--muted-foreground); }
.due.late { color: var(--late); }
.due.late :global(svg) { fill: currentColor; }

.lanes { position: relative; overflow: hidden; }
.lanes, .unstaffed { background: var(--unstaffed); }
.staffed { background: var(--staffed); }
.lanes .staffed, .past { top: 0; bottom: 0; }

.past {
  border-right: 2px solid var(--laser);
  pointer-events: none;
  background: color-mix(in srgb, var(--card) 35%, transparent);
}

@media (pointer: coarse) {
  .calendar { --rota-height: 1.9rem; }
}

@media (max-width: 40rem) {
  .chart { grid-template-columns: 4.4rem minmax(0, 1fr); }
  .legend { margin-left: .25rem; }
}
