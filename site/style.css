@import "stet/look";

@palette { color: #e8590c; gray: cool; buttons: ink }

/* Each view's own styles are beside it, in src/views. These are the ones that they share. */
:root {
  /* A preview can lengthen the page, and a new scrollbar would shift the calendar under the drag. */
  scrollbar-gutter: stable;

  --radius: 8px;
  --laser: #f0661a;
  --page: light-dark(#f1f3f6, #0d1015);
  --staffed: light-dark(#fff, #2b323e);
  --unstaffed: light-dark(#e6eaf1, #12161d);
  --good: light-dark(#0b6e44, #5fd49b);
  --wasted: light-dark(#8f5200, #f2b54a);
  --late: light-dark(#c4231a, #ff8178);
}

html, body { background: var(--page); font-variant-numeric: tabular-nums; }

.panel {
  --background: var(--card);
  --row-background: var(--card);
  min-width: 0;
  border: 1px solid var(--border);
  border-radius: 10px;
  background: var(--card);
}

.panel h2 { margin: 0; font-size: .95rem; }

.alloy-titanium { --alloy: #6b4fd0; --hue: 253; }
.alloy-steel { --alloy: #2a68b8; --hue: 214; }
.alloy-aluminum { --alloy: #0d7d78; --hue: 177; }
.alloy-inconel { --alloy: #a23b82; --hue: 319; }

.hatched { background: repeating-linear-gradient(135deg, #eda226 0 2px, #eda22633 2px 6px); }

.place-menu { width: max-content; max-width: min(24rem, 94vw); }
.place-menu [role="menuitem"] { height: auto; padding-block: .4rem; white-space: normal; }

/* A form with its fields in two columns. */
.pairs {
  display: grid;
  grid-template-columns: repeat(2, minmax(0, 1fr));
  align-items: end;
  gap: .75rem;
}

.pairs > .whole { grid-column: 1 / -1; }

.pairs > header {
  display: flex;
  align-items: center;
  justify-content: space-between;
  height: 2.6rem;
}

.pairs :is(input, select) { min-width: 0; }
