.map {
  position: relative;
  border: 1px solid var(--border);
  border-radius: calc(var(--radius) * 2);
  background: radial-gradient(var(--border) 1px, transparent 1px) 0 0 / 1rem 1rem, var(--card);
}

svg { position: absolute; inset: 0; width: 100%; height: 100% }

path {
  fill: none;
  stroke: var(--muted-foreground);
  stroke-width: 1.5;
  stroke-dasharray: 2 5;
  stroke-linecap: round;
  vector-effect: non-scaling-stroke;
}

path.selected { stroke: var(--ochre); stroke-width: 3; stroke-dasharray: none }
path.waiting { stroke: var(--clay); stroke-dasharray: 10 8; stroke-linecap: butt }

.spot {
  position: absolute;
  translate: -50% -50%;
  display: grid;
  gap: 0;
  width: min(10.5rem, 30%);
  height: auto;
  padding: .4rem .5rem;
  border: 1px solid var(--input);
  background: var(--card);
  line-height: 1.25;
  white-space: normal;
}

.spot > * { overflow: hidden; display: -webkit-box; -webkit-box-orient: vertical; -webkit-line-clamp: 2 }
.spot small { -webkit-line-clamp: 1; font-weight: 400; opacity: .8 }
.spot.near { border-color: var(--ochre); background: color-mix(in oklab, var(--ochre) 16%, var(--card)) }
.spot[aria-pressed=true] { border-color: var(--primary); background: var(--primary); color: var(--primary-foreground) }

@media (width < 40rem) {
  .spot { font-size: .8rem; padding-inline: .25rem }
}
