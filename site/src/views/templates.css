.actions { display: flex; flex-wrap: wrap; align-items: center; gap: 0.5rem; padding: 0 1rem 0.8rem }
.actions p { flex: 1 1 14rem; margin: 0; color: var(--muted-foreground) }
.sheets {
  display: grid;
  flex: 1;
  grid-template-columns: repeat(auto-fill, minmax(16rem, 1fr));
  grid-auto-rows: max-content;
  gap: 1rem;
  min-height: 0;
  padding: 0 1rem 1rem;
  overflow-y: auto;
  scrollbar-width: thin;
}
.sheet { box-sizing: border-box; width: 100%; padding: 4%; border-radius: 3px; background: white }

.heading { font-size: 4.5px; font-weight: 700 }
.note { font-size: 3.4px; fill: #555 }
.ruler { fill: none; stroke: black; stroke-width: 0.3 }
.join { fill: none; stroke: #777; stroke-width: 0.5; stroke-dasharray: 3 2 }
.glass { fill: color-mix(in srgb, var(--glass) 16%, white); stroke: black; stroke-linejoin: round }
.glass.flagged { fill: #ff8f86; stroke: #c40000 }
.fault { fill: none; stroke: #c40000; stroke-width: 0.6 }
.label { font-weight: 600; text-anchor: middle; dominant-baseline: central }

/* The line under a number tells 6 from 9, however the template is turned. */
.number { text-decoration: underline }

@media print {
  .actions { display: none }
  .sheets { display: block; padding: 0; overflow: visible }
  .sheet { display: block; width: 190mm; max-width: none; height: 252mm; padding: 0; break-inside: avoid }
  .sheet + .sheet { break-before: page }
}
