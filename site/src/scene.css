.scene { display: block; width: 100%; height: 100%; overflow: visible }

.hanging { rotate: calc(var(--tilt) * 1deg); transition: rotate 0.9s var(--spring) }
.shadow { fill: #3a24101f }

.rope { fill: none; stroke: #8a6a42; stroke-width: 4; stroke-linejoin: round }
.slipping { translate: calc(var(--tilt) * 4px); transition: translate 1.1s ease-in-out }
.marble { transition: translate 1.5s ease-in-out, rotate 1.5s ease-in-out }
