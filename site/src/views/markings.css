.label { font-weight: 600; text-anchor: middle; dominant-baseline: central }
.fault { fill: none; pointer-events: none }
