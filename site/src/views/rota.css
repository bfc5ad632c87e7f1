.rota { display: grid; grid-auto-flow: column; grid-auto-columns: minmax(0, 1fr); }

button {
  position: relative;
  width: 100%;
  min-width: 0;
  height: var(--rota-height);
  min-height: 0;
  padding: 0;
  border-top: 1px solid var(--border);
  border-radius: 0;
  outline-offset: -2px;
}

button + button { border-left: 1px solid var(--border); }
button:hover { background: var(--unstaffed); }

span { position: absolute; top: 30%; height: 40%; border-radius: 1rem; }
[aria-pressed="true"] span { background: light-dark(#9aa6b8, #66738a); }
[aria-pressed="true"].unusual span { background: var(--laser); }
[aria-pressed="false"]:is(:hover, .unusual) span { border: 1px dashed var(--muted-foreground); }

[aria-pressed="false"]:not(:hover, .unusual)::after {
  content: "+";
  position: absolute;
  inset: 0;
  display: grid;
  place-items: center;
  color: var(--muted-foreground);
  font-size: .75rem;
  line-height: 1;
  opacity: .55;
}
