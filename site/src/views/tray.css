.tray { display: flex; flex-direction: column; }
.tray.target { outline: 2px dashed var(--laser); }

header {
  display: flex;
  align-items: center;
  justify-content: space-between;
  min-height: 2.3rem;
  padding: .4rem .5rem 0 .9rem;
}

.hint { margin: 0; padding: 0 .9rem .45rem; font-size: .78rem; color: var(--primary-text); }
.empty { margin: auto; border: 0; }

ul {
  display: grid;
  align-content: start;
  gap: .35rem;
  margin: 0;
  padding: 0 .5rem .5rem;
  max-height: 13.5rem;
  overflow-y: auto;
  list-style: none;
  outline: none;
}

li {
  display: flex;
  align-items: center;
  margin: 0;
  padding-right: .4rem;
  border-radius: 8px;
  border: 1px solid color-mix(in srgb, var(--alloy) 25%, var(--card));
  background: color-mix(in srgb, var(--alloy) 7%, var(--card));
}

li:hover { border-color: var(--alloy); }
li.held { opacity: .45; }

.part {
  flex: 1;
  display: flex;
  align-items: center;
  gap: .55rem;
  padding: .3rem .45rem;
  cursor: grab;
  user-select: none;
}

.part div { display: grid; line-height: 1.3; overflow-wrap: anywhere; }
strong { font-size: .82rem; }
small { font-size: .72rem; color: var(--muted-foreground); }
.alloy { color: light-dark(var(--alloy), hsl(var(--hue) 65% 72%)); font-weight: 600; }
.badge { justify-self: start; margin-top: .15rem; }
.overdue { color: var(--late); font-weight: 600; }

/* Beside the open build, the list scrolls, so the calendar stays in reach of a drag. */
@media (min-width: 52rem) {
  ul { flex: 1 1 0; min-height: 14rem; max-height: none; }
}
