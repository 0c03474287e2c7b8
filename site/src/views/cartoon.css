.table { flex: 1; min-height: 0; margin: 0 1rem; border-radius: 6px; overflow: hidden; background: var(--paper) }
.cartoon { width: 100%; height: 100%; background: var(--paper); user-select: none }
.cartoon.drawing { touch-action: none }
path { stroke-linejoin: round; stroke-linecap: round }

.piece { fill: color-mix(in srgb, var(--glass) 24%, white); stroke: var(--ink); cursor: pointer }
.piece:hover { fill: color-mix(in srgb, var(--glass) 45%, white) }
.piece.flagged { fill: #f0483e }
.seam, .seam-reach, .rival-reach, .eyed, .halo, .picked, .rival, path.sliver { fill: none }
.picked, .rival, .eyed, .in-hand, .split, path.strip, path.sliver { pointer-events: none }
.seam-reach, .rival-reach { stroke: transparent; cursor: pointer }
.seam-reach:hover { stroke: #1467e033 }
.seam { cursor: pointer }
.eyed { stroke: #a21caf80 }
.continuation { stroke: #1467e0; color: #4d94ff }
.crosscut { stroke: #0b9460; color: #1fbd82 }
.own { stroke: #a21caf; color: #e26bee }
.halo { stroke: #e26bee73 }
path.strip { fill: #5b636ba6; stroke: var(--ink) }
path.sliver { stroke: #8a7a6a; stroke-dasharray: 0.1 2.5 }
.picked { stroke: #f08c00 }
.split { fill: #ffc94055 }
.rival { stroke: #a3480b; stroke-dasharray: 4 4 }
.cartoon :global(text) { fill: var(--ink); pointer-events: none }

footer { display: flex; align-items: center; justify-content: space-between; gap: 1rem; padding: 0.6rem 1rem }
footer button { flex: none }

.legend {
  display: flex;
  flex-wrap: wrap;
  justify-content: end;
  gap: 0.2rem 0.9rem;
  font-size: 0.85rem;
  margin: 0;
  padding: 0;
  list-style: none;
  color: var(--muted-foreground);
}
.legend li { display: flex; align-items: center; gap: 0.45rem; margin: 0 }
i { width: 1.3rem; border-top: 3px solid }
i.sliver { border-top: 2px dotted }
i.strip { height: 0.6rem; border: 0; background: #8b939b }
i.fault { width: 0.85rem; height: 0.85rem; border: 2px solid #f0483e; border-radius: 50% }
