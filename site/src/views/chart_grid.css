svg { width: 100%; cursor: crosshair; user-select: none }
.marking { touch-action: none }
.layers { pointer-events: none }
.marked { fill: #ffffff66; stroke: white }
.pointed { fill: none; stroke: white; stroke-width: 2 }
