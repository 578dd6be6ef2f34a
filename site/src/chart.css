.chart { display: block; width: 100% }
text { fill: var(--soft); font-size: 14px }

.grid { stroke: var(--line) }
.glow, .fade { fill: none; stroke: var(--pink); stroke-linecap: round; stroke-linejoin: round }
.glow { stroke-width: 12; stroke-opacity: 0.16 }
.fade { stroke-width: 3.5 }
.playhead { stroke: var(--amber); stroke-width: 1.5; stroke-dasharray: 3 4 }

.span path { stroke: var(--green); stroke-width: 2; stroke-dasharray: 8 6 }
.span text { fill: var(--green) }

/* The outline keeps a label readable where a line runs through it. */
.span text, .point text { stroke: var(--panel); stroke-width: 5; stroke-linejoin: round; paint-order: stroke }

.point path { stroke: var(--ice); stroke-width: 2; stroke-opacity: 0.55; stroke-linecap: round }
.point circle { fill: #fff; stroke: var(--ice); stroke-width: 3 }
.point text { fill: #fff; font-size: 17px; font-weight: 700 }

/* The whole drawing shrinks on a phone, so its words have to grow. */
@media (max-width: 560px) {
  text { font-size: 20px }
  .point text { font-size: 23px }
}
