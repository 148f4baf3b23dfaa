text { text-anchor: middle; font-weight: 700; user-select: none }

.tile { outline: none; cursor: pointer; transition: translate 0.55s ease-in-out }
.cursor { fill: none; stroke-width: 7 }
.tile:hover .cursor { stroke: #1457d655 }
.tile.selected .cursor, .tile:focus-visible .cursor { stroke: #1457d6 }
.block { animation: drop-in 0.22s ease-out }

@keyframes drop-in {
  from { translate: 0 -12px; scale: 1.08 }
}

.pointer {
  fill: #ff5fa2;
  stroke: white;
  stroke-width: 3;
  stroke-linejoin: round;
  animation: nudge 0.6s infinite alternate;
}

@keyframes nudge {
  to { translate: 0 -5px }
}

.old rect { fill: var(--paper); stroke: #c9b283 }
.old text { fill: var(--faded-ink); font-family: var(--font-heading); font-size: 24px }
.old path { stroke: #c0391fb0; stroke-width: 2.5; stroke-linecap: round }

.edge { fill: var(--edge) }
.face { fill: var(--face); stroke: var(--edge); stroke-width: 1.5 }
.letter { fill: var(--lettering); font-family: var(--font-heading); font-size: 46px }
.weight { fill: var(--lettering); font-size: 22px }

.bubble { transition: translate 0.7s var(--spring) }
.skin { animation: fidget 1.7s ease-in-out infinite }
.skin circle { fill: #ffffffc4; stroke: #6f9a1c; stroke-width: 2.5 }
.glint { fill: none; stroke: white; stroke-width: 5; stroke-linecap: round }

.arrow {
  fill: none;
  stroke: #3d5a0c;
  stroke-width: 4.5;
  stroke-linecap: round;
  stroke-linejoin: round;
}

.drift-left { --lean: -6px }
.drift-stay { --lean: 0px }
.drift-right { --lean: 6px }

@keyframes fidget {
  0%, 100% { scale: 0.97 1.03 }
  50% { scale: 1.07 0.94; translate: var(--lean) }
}

.ripple { fill: none; stroke: white; stroke-width: 5; opacity: 0 }
.at-rest .skin { animation: none }
.at-rest .skin circle { fill: white }
.at-rest .ripple { animation: ripple 1.1s ease-out 2 }

@keyframes ripple {
  from { opacity: 1 }
  to { scale: 4.5; stroke-width: 0.5 }
}

.total { transition: translate 0.55s ease-in-out }
.total text { fill: white; font-size: 32px }

/* The weights hang straight down, however the shelf leans. */
.plumb { rotate: calc(var(--tilt) * -1deg); transition: rotate 1.3s var(--spring) }
