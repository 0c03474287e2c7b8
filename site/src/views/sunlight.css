.room { flex: 1; width: 100%; min-height: 0; overflow: visible; user-select: none }

/* The handles keep out of the picture until the pointer comes near. */
.handles { opacity: 0; transition: opacity 0.2s }
.room:hover .handles, .dragging .handles { opacity: 1 }
@media (hover: none) { .handles { opacity: 0.8 } }

.ring, .sketch, .head { vector-effect: non-scaling-stroke }
.ring, .sketch { fill: none; stroke: white; stroke-width: 1.5; pointer-events: none }
.ring { stroke-dasharray: 5 5 }
.stud { cursor: grab }
.dragging .stud { cursor: grabbing }
.reach { fill: transparent }
.head { fill: #6b5226; stroke: white; stroke-width: 1.5 }
.chosen .head { fill: var(--brass); stroke-width: 2.5 }
.stud:hover .head { fill: #ffe3a1 }

/* A finger on the picture drags a stud, and mustn't scroll the page. */
.room:has(.stud) { touch-action: pinch-zoom }

footer, label { display: flex; align-items: center; color: var(--muted-foreground) }
footer { flex-wrap: wrap; justify-content: center; gap: 0.2rem 2rem; padding: 0.6rem 1rem }
label { gap: 0.8rem; font-weight: 400; font-variant-numeric: tabular-nums }
input { width: 10rem }

@media (width < 680px) { footer span { display: none } }

@media print {
  .room { height: 250mm }
  .handles, footer { display: none }
}
