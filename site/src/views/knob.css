.knob {
  position: relative;
  display: grid;
  justify-items: center;
  gap: 1px;
  font-size: 0.75rem;
  font-weight: 400;
  line-height: 1.25;
  border-radius: 8px;
  user-select: none;
}
.knob:has(:focus-visible) { outline: 2px solid var(--brass); outline-offset: 1px }
.name { color: var(--muted-foreground) }
.reading { font-variant-numeric: tabular-nums; white-space: nowrap }
svg { width: 48px; height: 44px; cursor: grab; touch-action: none }
.held svg { cursor: grabbing }
.track, .travel { fill: none; stroke-width: 2.5; stroke-linecap: round }
.track { stroke: #3a3330 }
.travel { stroke: var(--brass) }
.rim { fill: #6b5226 }
.knurl { fill: none; stroke: #2a2012; stroke-width: 2; stroke-dasharray: 1.2 1.94 }
.cap { fill: #b8924a; stroke: #e6c780; stroke-width: 0.8 }
.knob:hover .cap, .held .cap { fill: #d0a957 }
.pointer { stroke: #221a0e; stroke-width: 2.4; stroke-linecap: round }
