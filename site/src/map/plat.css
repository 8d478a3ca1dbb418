.plat {
  display: block;
  width: 100%;
  background: light-dark(#e6e7d5, #20231d);
  user-select: none;
}

.street { stroke: light-dark(#fffdf8, #3a3833); stroke-width: 48 }

.street-name {
  fill: var(--slate);
  font: italic 19px var(--font-heading);
  letter-spacing: 3px;
  text-anchor: middle;
  dominant-baseline: middle;
}

.lot polygon {
  fill: var(--tint);
  stroke: light-dark(#a89c80, #696252);
  vector-effect: non-scaling-stroke;
  transition: fill 0.2s;
}

.house-number { fill: var(--foreground); font-size: 16px; text-anchor: middle }
.building-non_contributing { fill: light-dark(#b5b0a3, #77736a) }
.building-contributing { fill: light-dark(#b9785f, #b98670) }
.building-landmark { fill: var(--moss) }
.pin { pointer-events: none }
.pin path { fill: var(--tone); stroke: var(--card); stroke-width: 3 }
.pin text { fill: var(--card); font-size: 22px; font-weight: 700; text-anchor: middle }
.scale-bar path { fill: none; stroke: var(--foreground); vector-effect: non-scaling-stroke }
.scale-bar text { fill: var(--foreground) }
