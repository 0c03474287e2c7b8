.stonework, .stonework-lip, .lead, .lead-shine, .pane { stroke-linejoin: round }
.stonework { fill: #0d0b0d; stroke: #2c2424 }
.stonework-lip { fill: none; stroke: #141012 }
.pane { stroke: #17151a }
.ripples { mix-blend-mode: soft-light; opacity: 0.55 }
.lead { fill: none; stroke: #17151a }
.lead-shine { fill: none; stroke: #4b4750; opacity: 0.7 }
.floor { mix-blend-mode: screen }
.pane { cursor: pointer }
.picked { fill: #fff4; stroke: white; stroke-width: 2.5; stroke-linejoin: round; vector-effect: non-scaling-stroke }
use, .ripples, .sunlight, .lead, .lead-shine, .picked { pointer-events: none }
