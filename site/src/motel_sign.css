.motel-sign { display: block; width: 100%; height: 100%; overflow: visible }

.pole { fill: #0d0919 }
.crown { fill: #2a0f33; stroke: #4b1d55; stroke-width: 3 }
.crown-edge { fill: none; stroke: var(--ice); stroke-width: 2.5; stroke-linejoin: round; opacity: 0.75 }
.plate { fill: #1d0a18; stroke: #47182e; stroke-width: 2 }
.board { fill: #0e2230; stroke: #1c3d4d; stroke-width: 3 }
.face { fill: #05060d }
.unlit { fill: none; stroke: #1b1a24; stroke-width: 7; stroke-linejoin: round }

/* Each dash has no length, so its round cap makes one bulb. */
.bulbs { fill: none; stroke: #ffd98a; stroke-width: 9; stroke-linecap: round; stroke-dasharray: 0 10 }

.cross { stroke: #e9e4ff; stroke-width: 3; stroke-linecap: round }

.trim { transition: opacity 300ms }
.trim.dimmed { opacity: 0.14 }
