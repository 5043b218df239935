path { fill: none; stroke-linecap: round; stroke-linejoin: round }

.shadow { stroke: #0a0503; stroke-width: 6; stroke-opacity: 0.3 }
.edge { stroke: #221209 }
.weave { stroke: #1b1020; stroke-linecap: butt; stroke-dasharray: 1.3 4.7; stroke-opacity: 0.22 }

.aglet rect { fill: #d9ad52; stroke: #4d330b; stroke-width: 0.7 }
.aglet path { stroke: #fff3c9; stroke-width: 0.7 }
.knot { stroke: #221209; stroke-width: 0.65 }
