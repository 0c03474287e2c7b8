.spot { fill: white; stroke: #a21caf; stroke-width: 2; pointer-events: none }
path { stroke-linejoin: round; stroke-linecap: round }
