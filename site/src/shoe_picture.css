path { stroke-linecap: round; stroke-linejoin: round }

.sole { fill: #4b2c19; stroke: #22120a; stroke-width: 1.6 }
.welt { fill: none; stroke: #d9b57f; stroke-width: 0.8; stroke-dasharray: 2.2 2.4; stroke-opacity: 0.75 }
.lining { fill: #24110a; stroke: #6d3a1c; stroke-width: 5 }

.sock { fill: #f4ead5 }
.stripe { fill: #d9553f }
.trouser { fill: #263d63 }
.cuff { fill: #7d9bc4; stroke: #5b7aa6; stroke-width: 1.5 }
.cuff-shadow { fill: #1d0f08; fill-opacity: 0.22 }

.hide { stroke: #3f1f0e; stroke-width: 0.9 }
.flap-shadow { fill: none; stroke: #1d0c05; stroke-width: 5; stroke-opacity: 0.28 }
.seam { fill: none; stroke: #4c260f; stroke-width: 1 }
.stitches { fill: none; stroke: #f3d6a4; stroke-width: 0.6; stroke-dasharray: 1.9 1.9; stroke-opacity: 0.7 }
.brogue { fill: none; stroke: #4c260f; stroke-width: 2; stroke-dasharray: 0 5.5 }
.piping { fill: none; stroke: #56290f; stroke-width: 3.4 }

.crease { fill: none; stroke: #351505cc; stroke-width: 1.1 }
.ridge { fill: none; stroke: #f0b87c8c; stroke-width: 1.2 }

.rim { fill: #e2bd6b; stroke: #6b4813; stroke-width: 0.8 }
.hole { fill: #170a04; stroke: #9a7228; stroke-width: 0.7 }
