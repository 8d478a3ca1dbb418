.reach, .site-edge, .measured, .tape { fill: none; pointer-events: none }

.reach {
  stroke: var(--foreground);
  stroke-linejoin: round;
  opacity: 0.11;
  transition: stroke-width 0.4s;
}

.site-edge { stroke: var(--brick); stroke-width: 3 }
.measured, .tape line { stroke: var(--indigo); stroke-width: 4 }
.tape line { stroke-dasharray: 7 4 }

.tape text {
  fill: var(--indigo);
  stroke: var(--card);
  stroke-width: 5;
  paint-order: stroke;
  font-size: 18px;
  font-weight: 700;
  text-anchor: middle;
}

.swatch { width: 0.9rem; height: 0.9rem; border-radius: 2px; background: var(--tint) }
.in-reach { --tint: color-mix(in srgb, var(--foreground) 16%, transparent); border-radius: 50% }
