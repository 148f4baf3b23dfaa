// The shelf on the wall. It hangs from one nail, with the level strapped below it.
import ./cat { Cat }
import ./geometry { vial_reach }
import ./ornaments { Drawing, ornaments_in }
import ./session
import ./spirit_level { SpiritLevel }
import ./tilt { tilt }

pub view Scene() {
  reach = vial_reach(session.game.draft.size) + 40
  slope = tilt(session.game)

  <svg
    class="scene"
    viewBox="{-reach - 24} -22 {2 * reach + 48} 490"
    role="group"
    aria-label="The level"
    style.--tilt={F64(slope) / 10.0}
  >
    <g class="hanging">
      <rect class="shadow" x={6 - reach} y="180" width={2 * reach} height="24" rx="4"/>
      <rect class="shadow" x={14 - reach} y="224" width={2 * reach - 16} height="146" rx="10"/>
      <path class="rope" d="M{14 - reach} 170L0 0L{reach - 14} 170"/>
      <g transform="translate(0 166)" aria-hidden="true">
        <Belongings reach={reach} slope={slope}/>
        <Plank reach={reach}/>
      </g>
      <g transform="translate(0 280)"><SpiritLevel/></g>
    </g>
    <circle r="9" fill="#59616d" stroke="#39404b" stroke-width="3"/>
  </svg>
}

// Everything on the shelf slips a little toward the low end, and the marble rolls all the way.
view Belongings(reach: Int, slope: Int) {
  (far_left, near_left, near_right, far_right) = ornaments_in(session.room)
  places = [(far_left, -74), (near_left, -41), (near_right, 41), (far_right, 72)]
  marble_x = if slope == 0 { 92 } else if slope > 0 { reach - 34 } else { 34 - reach }

  <g class="slipping">
    for (ornament, percent) in places key percent {
      <g transform="translate({reach * percent / 100} 0)"><Drawing ornament={ornament}/></g>
    }
  </g>
  <Cat tilt={slope}/>
  <g class="marble" style.translate="{marble_x}px -11px" style.rotate="{marble_x * 5}deg">
    <circle r="11" fill="#d6404f"/>
    <path d="M-10 3Q-4 -8 0 0T10 -3" fill="none" stroke="#fbf4e4" stroke-width="3"/>
  </g>
}

view Plank(reach: Int) {
  <rect x={-reach} width={2 * reach} height="24" rx="4" fill="#c98f4e"/>
  <rect x={-reach} y="17" width={2 * reach} height="7" rx="3" fill="#a16c33"/>
  <path d="M{30 - reach} 8H-120M-60 11H90M150 7H{reach - 40}" stroke="#b57b3d" stroke-width="2"/>
  for side in [-1, 1] {
    <g transform="translate({side * (reach - 110)} 0)">
      <rect x="-11" y="-1" width="22" height="50" rx="3" fill="#4d3320"/>
      <circle cy="33" r="4" fill="#d9a72e"/>
    </g>
  }
}
