.plate { display: block; width: 100%; height: clamp(14rem, 100dvh - 35rem, 24rem); }
.thumbnail { flex: none; width: 2.6rem; height: 2.6rem; }

/* The stroke closes the hairline gaps between faces. */
polygon {
  color: hsl(calc(var(--hue) + var(--tint, 0)) var(--saturation, 42%) var(--light));
  fill: currentColor;
  stroke: currentColor;
  stroke-width: .5px;
  stroke-linejoin: round;
  vector-effect: non-scaling-stroke;
}

.slab polygon {
  color: light-dark(hsl(215 14% calc(var(--light) + 10%)), hsl(215 14% calc(var(--light) * .42)));
}

.footprint polygon { fill-opacity: .3; }

/* Scrap is a gray ghost with a broken red outline, so it doesn't rest on color alone. */
.scrap polygon {
  --saturation: 0%;
  fill-opacity: .45;
  stroke: var(--late);
  stroke-width: 1px;
  stroke-dasharray: 3 2;
}
