g { outline: none }

.empty-eyelet { cursor: pointer }
.target { fill: transparent }
.halo { fill: none; stroke: #fff; stroke-width: 1.1; stroke-dasharray: 2.4 2.37; opacity: 0.85 }
.empty-eyelet:is(:hover, :focus-visible) .target { fill: #fff5 }
.empty-eyelet:is(:hover, :focus-visible) .halo { stroke-width: 2; stroke-dasharray: none }

.working-end { fill: none; stroke: #7df0ff; stroke-width: 2; pointer-events: none }

text {
  fill: #fff;
  stroke: #3f1f0e;
  stroke-width: 1.6;
  paint-order: stroke;
  font-size: 7px;
  font-weight: 700;
  text-anchor: middle;
  pointer-events: none;
}
