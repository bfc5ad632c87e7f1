header {
  display: flex;
  flex-wrap: wrap;
  align-items: center;
  gap: .25rem .6rem;
  padding: .4rem .5rem .4rem .9rem;
  border-bottom: 1px solid var(--border);
}

.actions { display: flex; margin-left: auto; }

.alloy {
  padding: .05rem .55rem;
  border-radius: 1rem;
  background: var(--alloy);
  color: white;
  font-size: .72rem;
  font-weight: 600;
}

.empty { border: 0; }

.body { display: flex; flex-wrap: wrap; align-items: start; gap: 1rem 1.25rem; padding: .9rem; }
figure { flex: 4 1 13rem; margin: 0; }

figcaption {
  margin-top: .4rem;
  text-align: center;
  font-size: .8rem;
  color: var(--muted-foreground);
}

figcaption strong { color: var(--foreground); }

.timeline { flex: 0 1 15rem; margin: .4rem 0 0; padding: 0; list-style: none; font-size: .82rem; }
.timeline li { position: relative; margin: 0; padding: 0 0 .85rem 1.2rem; }
.timeline p { margin: 0; font-size: .76rem; color: var(--muted-foreground); }

/* Each step has a dot, and a line down to the next. */
.timeline li::before, .timeline li:not(:last-child)::after { content: ""; position: absolute; }

.timeline li::before {
  top: .3rem;
  left: 0;
  z-index: 1;
  width: 10px;
  height: 10px;
  border-radius: 50%;
  background: var(--alloy);
}

.timeline li::after { top: .6rem; bottom: -.6rem; left: 4px; border-left: 2px solid var(--alloy); }
.timeline li.blocked::after { border-left: 2px dotted #eda226; }

.timeline .estimate { color: var(--foreground); }
.timeline .verdict { color: var(--good); font-weight: 600; }
.timeline .blocked .verdict { color: var(--wasted); }
