.sketched {
  fill: color-mix(in srgb, var(--brick) 30%, transparent);
  stroke: var(--brick);
  stroke-width: 2;
  vector-effect: non-scaling-stroke;
}

.handle { cursor: move; touch-action: none }
.handle circle { fill: var(--brick); stroke: var(--card); stroke-width: 1.5 }
.handle text { fill: var(--card); font-size: 11px; font-weight: 700; text-anchor: middle }

.corners {
  display: grid;
  grid-template-columns: repeat(auto-fill, minmax(15rem, 1fr));
  gap: 0.5rem 1.5rem;
  padding: 0;
}

.corners li { display: flex; align-items: center; gap: 0.5rem; margin: 0 }
.corners span { min-width: 1rem; font-weight: 700 }
.corners input { flex: 1; min-width: 0 }
