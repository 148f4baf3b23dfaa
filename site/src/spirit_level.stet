// The level itself: its body, the tiles and the bubble in its glass, and the totals that hang
// below.
import ./geometry { slot_width, slot_x, tile_x, vial_reach }
import ./keys
import ./letters { Letter, material_of, spell }
import ./level { Drift }
import ./session

pub view SpiritLevel() {
  count = session.game.draft.size
  bubble = session.game.level().bubble
  forecast = session.game.forecast()
  reach = vial_reach(count)

  <Total
    side="left"
    total={forecast.left_weight}
    x={(slot_x(0, count) + slot_x(bubble - 1, count)) / 2}
  />
  <Total
    side="right"
    total={forecast.right_weight}
    x={(slot_x(bubble + 1, count) + slot_x(count, count)) / 2}
  />
  <Body reach={reach}/>
  for at, letter in session.game.draft key at {
    <Tile
      at={at}
      letter={letter}
      was={session.game.level().letters[at]}
      x={tile_x(at, bubble, count)}
    />
  }
  <Bubble x={slot_x(bubble, count)} drift={forecast.drift}/>
}

view Body(reach: Int) {
  <g aria-hidden="true">
    <linearGradient id="liquid" x2="0" y2="1">
      <stop offset="0" stop-color="#e4f58a"/>
      <stop offset="0.45" stop-color="#bfdf45"/>
      <stop offset="1" stop-color="#86b32a"/>
    </linearGradient>
    <rect x={-reach - 30} y="-70" width={2 * reach + 60} height="146" rx="10" fill="#451811"/>
    <rect x={-reach - 30} y="-70" width={2 * reach + 60} height="140" rx="10" fill="#742c1e"/>
    <path
      d="M{-reach} -63H-90M110 -62H{reach}M{-reach} 63H-150M70 64H{reach}"
      stroke="#8d3d2b"
      stroke-width="2"
    />
    for side in [-1, 1] {
      <g transform="translate({side * (reach + 20)} 0)">
        <rect
          x="-12"
          y="-72"
          width="24"
          height="149"
          rx="6"
          fill="#d9a72e"
          stroke="#99701a"
          stroke-width="2"
        />
        <circle cy="-50" r="5" fill="#8a6414"/>
        <circle cy="54" r="5" fill="#8a6414"/>
      </g>
    }
    <rect
      x={-reach}
      y="-54"
      width={2 * reach}
      height="108"
      rx="22"
      fill="url(#liquid)"
      stroke="#33110b"
      stroke-width="3"
    />
    <path
      d="M{20 - reach} -47H{reach - 20}"
      stroke="#ffffffb0"
      stroke-width="3"
      stroke-linecap="round"
    />
    <CenterMark/>
  </g>
}

view CenterMark() {
  half = slot_width / 2

  <path d="M{-half} -54V54M{half} -54V54" stroke="#2b2118" stroke-width="3"/>
  <path
    d="M{-half - 6} -70H{half + 6}V-54H12L0 -43L-12 -54H{-half - 6}Z"
    fill="#f0c64a"
    stroke="#99701a"
    stroke-width="2"
  />
  <path
    d="M{-half - 6} 70H{half + 6}V54H12L0 43L-12 54H{-half - 6}Z"
    fill="#f0c64a"
    stroke="#99701a"
    stroke-width="2"
  />
}

view Tile(at: Int, letter: Letter, was: Letter, x: Int) {
  material = material_of(letter)
  is_selected = at == session.cursor and session.game.stage() == :playing
  history = if letter == was { "" } else { ", was {spell([was])}" }
  hint = if session.marked_tiles.has(at) { ", marked by the hint" } else { "" }

  <g
    id="tile-{at}"
    class="tile {material.name}"
    class.selected={is_selected}
    style.translate="{x}px"
    role="button"
    tabindex={if at == session.cursor { 0 } else { -1 }}
    aria-label="Tile {at + 1}: {spell([letter])}, weight {material.weight}{history}{hint}"
    aria-pressed={is_selected}
    on.click={session.select(at)}
    on.keydown={keys.release_on_enter(event)}
  >
    <rect class="cursor" x="-37" y="-46" width="74" height="95" rx="12"/>
    <g class="block" key={letter}>
      <rect class="edge" x="-33" y="-38" width="66" height="83" rx="9"/>
      <rect class="face" x="-33" y="-42" width="66" height="82" rx="9"/>
      <text class="letter" y="4">{spell([letter])}</text>
      <text class="weight" y="32">"{material.weight}"</text>
    </g>
    if session.marked_tiles.has(at) { <path class="pointer" d="M0 46L15 68H-15Z"/> }
    if letter != was { <OldLetter letter={was}/> }
  </g>
}

view OldLetter(letter: Letter) {
  <g class="old" transform="translate(0 -64) rotate(-5)">
    <rect x="-19" y="-18" width="38" height="34" rx="4"/>
    <text y="8">{spell([letter])}</text>
    <path d="M-14 9L14 -10"/>
  </g>
}

view Bubble(x: Int, drift: Drift) {
  <g
    class="bubble drift-{drift.name}"
    class.at-rest={session.game.stage() == :solved}
    style.translate="{x}px"
    aria-hidden="true"
  >
    <circle class="ripple" r="30"/>
    <g class="skin">
      <circle r="30"/>
      <path class="glint" d="M-20 -9A22 22 0 0 1 -7 -21"/>
    </g>
    if drift == :stay {
      <path class="arrow" d="M-10 -5H10M-10 5H10"/>
    } else {
      <path class="arrow" d="M-12 0H12M3 -10L13 0L3 10" transform="scale({drift.step} 1)"/>
    }
  </g>
}

view Total(side: Literal, total: Int, x: Int) {
  <g
    class="total {side}"
    style.translate="{x}px 70px"
    role="img"
    aria-label="The {side} side weighs {total}"
  >
    <g class="plumb">
      <path d="M0 0V20" stroke="#5b4630" stroke-width="3"/>
      <circle cy="25" r="7" fill="none" stroke="#39404b" stroke-width="4"/>
      <path
        d="M-24 34H24L34 76H-34Z"
        fill="#39404b"
        stroke="#39404b"
        stroke-width="8"
        stroke-linejoin="round"
      />
      <text y="67">"{total}"</text>
    </g>
  </g>
}
