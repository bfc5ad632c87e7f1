.shares {
  flex: 2 1 24rem;
  display: grid;
  grid-template-columns: minmax(0, 1fr);
  gap: .5rem;
  min-width: 0;
}

.shares :global(:is(td, th)) { padding-inline: .45rem; font-size: .8rem; }
small { font-size: .72rem; color: var(--muted-foreground); }

.total {
  display: flex;
  align-items: baseline;
  justify-content: space-between;
  margin: 0;
  font-size: .82rem;
  font-weight: 600;
}

.saving { margin: 0; font-size: .8rem; font-weight: 600; color: var(--good); }
.total strong { font-size: 1.15rem; }

i { background: hsl(calc(var(--hue) + var(--tint)) 42% 56%); }
.bar { display: flex; gap: 2px; height: .55rem; overflow: hidden; border-radius: 1rem; }

.part {
  display: flex;
  align-items: center;
  gap: .35rem;
  white-space: normal;
  cursor: grab;
  user-select: none;
  touch-action: none;
}

.part :global(svg) { margin-inline: -.35rem -.15rem; color: var(--muted-foreground); }
.part i { flex: none; width: .6rem; height: .6rem; border-radius: 2px; }

.stepper { display: inline-flex; align-items: center; }
.stepper span { min-width: 1.6rem; text-align: center; }
.stepper button { width: 1.5rem; min-width: 0; height: 1.5rem; min-height: 0; padding: 0; }

@media (max-width: 30rem) {
  .shares :global(:is(td, th)) { padding-inline: .25rem; }
  .part { flex-wrap: wrap; row-gap: 0; }
}
