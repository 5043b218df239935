.bare-foot { animation: appear 0.3s }

@keyframes appear { from { opacity: 0 } }

.veil { fill: #0a2226; fill-opacity: 0.72 }
.flesh { fill: #e9b493; stroke: #a9694c; stroke-width: 1.4 }
.instep { fill: #e9b493 }
.pinched .flesh { fill: #ee9088 }
.nail { fill: #fbe3d6; stroke: #c58a6e; stroke-width: 0.6 }

.pressure { fill: none; stroke-linecap: round; stroke-opacity: 0.55 }
.feels-loose { stroke: #4f9fdc }
.feels-snug { stroke: #2fa85a }
.feels-pinching { stroke: #e0253a }
