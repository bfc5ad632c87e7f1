.lane { position: relative; height: var(--lane-height); border-top: 1px solid var(--border); }
.stretch { position: absolute; }

.idle {
  bottom: 0;
  border-bottom: 2px solid;
  text-align: center;
  white-space: nowrap;
  font-size: .7rem;
  font-weight: 600;
  line-height: 1.05rem;
  color: var(--good);
}

.idle.mostly { color: var(--wasted); }

.run { top: .4rem; height: 3.55rem; min-width: 10px; container-type: inline-size; }

.unload {
  top: 1.1rem;
  height: 2.15rem;
  min-width: 3px;
  border-radius: 2px;
  background: var(--alloy);
}

.wait {
  top: 1.45rem;
  height: 1.45rem;
  display: grid;
  place-items: center;
  container-type: inline-size;
}

.wait span {
  padding: 0 .35rem;
  border-radius: 3px;
  background: var(--card);
  color: var(--wasted);
  font-size: .68rem;
  font-weight: 600;
  line-height: 1.4;
  white-space: nowrap;
}

.block {
  position: relative;
  display: flex;
  flex-direction: column;
  align-items: stretch;
  justify-content: start;
  gap: 0;
  width: 100%;
  height: 100%;
  padding: .25rem min(.4rem, 8cqw);
  overflow: hidden;
  border-radius: 6px;
  background: linear-gradient(#ffffff1f, transparent 60%), var(--alloy);
  color: white;
  font-size: .7rem;
  line-height: 1.3;
  text-align: start;
  white-space: nowrap;
  cursor: grab;
}

.block[aria-pressed="true"] { box-shadow: 0 0 0 2px var(--card), 0 0 0 4px var(--foreground); }
.run:has([aria-pressed="true"]) { z-index: 1; }
.unsuited .block { opacity: .3; }
.block strong { font-size: .78rem; }

.late {
  position: absolute;
  top: 0;
  right: 0;
  display: flex;
  padding: 3px;
  border-radius: 0 0 0 6px;
  background: #d92d20;
}

.late :global(svg) { fill: currentColor; }

.block.failed {
  border: solid #d92d20;
  border-width: 0 0 0 2px;
  border-bottom-left-radius: 0;
  background: repeating-linear-gradient(135deg, #667085 0 4px, #545d6e 4px 8px);
}

.mark {
  position: absolute;
  top: calc(100% + 4px);
  left: 0;
  display: flex;
  align-items: center;
  gap: .15rem;
  font-size: .68rem;
  font-weight: 600;
  line-height: 1;
  white-space: nowrap;
  pointer-events: none;
}

/* This touches its block like a flag, since it may reach under the next one. */
.mark.danger {
  top: 100%;
  padding: 2px 4px 3px;
  border-radius: 0 4px 4px;
  background: #d92d20;
  color: white;
}

.run:has(.danger) { z-index: 1; }
div:has(.failed) + div .mark:not(.danger) { left: min(2.2rem, 100% - 1em); }

/* This shows how much of the plate is taken. */
.fill { position: absolute; bottom: 0; left: 0; height: 4px; background: #ffffff8c; }

@container (max-width: 82px) { .cost, .caption, .wait span { display: none; } }
@container (max-width: 52px) { .word, .detail { display: none; } .late { top: auto; bottom: 4px; } }

@media (prefers-reduced-motion: no-preference) {
  .run, .wait, .unload { transition: left .22s ease, width .22s ease; }
}
