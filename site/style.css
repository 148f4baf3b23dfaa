@import "stet/look";

@palette { color: #2f6b4f; gray: warm }

:root {
  --font-heading: "Iowan Old Style", "Palatino Linotype", Palatino, Georgia, "DejaVu Serif", serif;
  --ink: #2b2118;
  --faded-ink: #6a5a48;
  --paper: #fbf4e4;
  --vial: #c9e552;
  --spring: cubic-bezier(0.3, 1.5, 0.5, 1);
}

h1, h2, h3 { font-family: var(--font-heading); font-weight: 700 }
button { align-items: center }

/* Clear them stays in the right half of the window. rooms.css says why. */
.confirm-buttons { display: grid; grid-template-columns: repeat(2, minmax(0, 1fr)) }
.confirm-buttons button { height: auto; padding: 4px; white-space: normal }

/* A phone has no width to spare, so its side margins are in pixels, which don't grow with the text.
   What has to share a row is also capped in vw. */
@media (width < 36rem) {
  dialog { padding: 24px }
  dialog.confirm { max-width: calc(100% - 32px) }
  .toast { flex-wrap: wrap; justify-content: end }
  .toast > span { flex: 1 1 9rem }
}

/* Tiles and keys take their colors from what they're made of. */
.cork { --face: #fbf1d9; --edge: #c9b283; --lettering: #2b2118 }
.pine { --face: #efc58a; --edge: #b98a48; --lettering: #2b2118 }
.teak { --face: #9c5526; --edge: #63320f; --lettering: #fff6e6 }
.brass { --face: #f2b705; --edge: #a37400; --lettering: #2b2118 }
.lead { --face: #4a5565; --edge: #262d38; --lettering: #ffffff }

/* Each room has its own wallpaper. */
.room-kitchen {
  --wall: #cfe4e6;
  --wallpaper: linear-gradient(#ffffff80 2px, transparent 0) 0 0 / 64px 64px,
    linear-gradient(90deg, #ffffff80 2px, transparent 0) 50% 0 / 64px 64px;
}

.room-study {
  --wall: #e9cdbf;
  --wallpaper: 50% 0 / 44px 44px
    linear-gradient(90deg, #ffffff38 26px, transparent 0 34px, #9c55261f 0 36px, transparent 0);
}

.room-greenhouse {
  --wall: #d6e8cd;
  --wallpaper: repeating-linear-gradient(45deg, #ffffff80 0 3px, transparent 0 52px),
    repeating-linear-gradient(-45deg, #ffffff80 0 3px, transparent 0 52px);
}

.room-workshop {
  --wall: #e3d2b2;
  --wallpaper: radial-gradient(#6b4a2238 2.5px, transparent 3.5px) 50% 0 / 32px 32px;
}

@media (prefers-reduced-motion: reduce) {
  *, ::before, ::after { animation: none !important; transition: none !important }
}
