.fur { fill: #33302f }
.bib { fill: #fbf4e4 }
.pink { fill: #eb9a9a }
.eye { fill: #e4f58a }
.pupil { fill: #191716; transition: translate 0.3s }
.paws, .tail, .whiskers, .lids { fill: none; stroke: #fbf4e4; stroke-linecap: round }
.paws { stroke-width: 10 }
.whiskers { stroke: #a39d94; stroke-width: 1.2 }
.lids { stroke-width: 2.5 }

.tail {
  stroke: #33302f;
  stroke-width: 11;
  transform-origin: 28px -8px;
  animation: twitch 1.4s ease-in-out infinite alternate;
}

.body, .head { transition: all 1s ease-in-out }
.head { translate: 0 -78px; rotate: calc(var(--tilt) * -4deg) }

.asleep .body { scale: 1.4 0.72 }
.asleep .head { translate: -20px -30px; rotate: -10deg }
.asleep .tail { rotate: 42deg; translate: 6px -14px; animation: none }
.asleep .paws { translate: -24px }
.asleep .bib { opacity: 0 }

text {
  fill: #33302f;
  font: italic 700 26px var(--font-heading);
  opacity: 0;
  animation: snore 3s linear infinite;
}

@keyframes twitch {
  to { rotate: 14deg }
}

@keyframes snore {
  25% { opacity: 0.8 }
  to { translate: -24px -54px }
}
