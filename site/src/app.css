.app {
  display: grid;
  grid-template: auto 1fr / minmax(0, 1fr);
  max-width: 110rem;
  min-height: 100dvh;
  margin: auto;
  padding: 0 1rem 1rem;
  outline: none;
}

.top { display: flex; flex-wrap: wrap; align-items: center; gap: 0 1.5rem; padding: .4rem 0; }
.top .alert { order: 2; width: 100%; margin: .3rem 0; }
h1 { display: flex; align-items: center; gap: .5rem; margin: 0; font-size: 1.1rem; }
h1 :global(svg) { color: var(--laser); }

.tools { display: flex; align-items: center; gap: .15rem; margin-left: auto; }

.screens { margin: 0; border: 0; box-shadow: none; }

main, .screen {
  display: grid;
  grid-template: auto 1fr / minmax(0, 1fr);
  margin: 0;
  padding: 0;
  gap: .6rem;
}

.bench { display: grid; grid-template-columns: minmax(0, 1fr); gap: .6rem; }

.dragging, .dragging :global(*) { cursor: grabbing !important; user-select: none; }

@media (min-width: 52rem) {
  .bench { grid-template-columns: 20rem minmax(0, 1fr); }
}

@media (max-width: 40rem) {
  .app { padding-inline: .5rem; }
  .top { column-gap: 0; }
  .screens { order: 1; width: 100%; }
}
