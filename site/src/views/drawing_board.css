.draft { fill: none; stroke: #a21caf; stroke-dasharray: 6 4; opacity: 0.7 }
.board { fill: transparent; cursor: crosshair }
.board.waiting { cursor: progress }
