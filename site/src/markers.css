path, circle { fill: none; stroke: #fff; stroke-linecap: round; stroke-linejoin: round }

.glow { stroke-width: 10; opacity: 0.5 }

.slip-ring { stroke: #fffbe0; stroke-width: 1.6; opacity: 0; transition: opacity 0.4s }
.slip-ring.slipping { opacity: 0.95; transition-duration: 0.05s }

.effort { stroke-width: 1.3; stroke-dasharray: 0 3.4; opacity: 0.85 }
.fingertip { fill: #fff4; stroke-width: 1.4 }
