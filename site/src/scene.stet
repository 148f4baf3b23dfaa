// The shelf on the wall. It hangs from one nail, with the level strapped below it.
import ./geometry { vial_reach }
import ./session
import ./spirit_level { SpiritLevel }
import ./tilt { tilt }

pub view Scene() {
  reach = vial_reach(session.game.draft.size) + 40
  degrees = F64(tilt(session.game)) / 10.0

  <svg
    class="scene"
    viewBox="{-reach - 24} -22 {2 * reach + 48} 490"
    role="group"
    aria-label="The level"
    style.--tilt={degrees}
  >
    <g class="hanging">
      <rect class="shadow" x={6 - reach} y="180" width={2 * reach} height="24" rx="4"/>
      <rect class="shadow" x={14 - reach} y="224" width={2 * reach - 16} height="146" rx="10"/>
      <path class="rope" d="M{14 - reach} 170L0 0L{reach - 14} 170"/>
      <g transform="translate(0 166)"><Plank reach={reach}/></g>
      <g transform="translate(0 280)"><SpiritLevel/></g>
    </g>
    <circle r="9" fill="#59616d" stroke="#39404b" stroke-width="3"/>
  </svg>
}

view Plank(reach: Int) {
  <rect x={-reach} width={2 * reach} height="24" rx="4" fill="#c98f4e"/>
  <rect x={-reach} y="17" width={2 * reach} height="7" rx="3" fill="#a16c33"/>
  <path d="M{30 - reach} 8H-120M-60 11H90M150 7H{reach - 40}" stroke="#b57b3d" stroke-width="2"/>
  for side in [-1, 1] {
    <g transform="translate({side * (reach - 110)} 0)">
      <rect x="-11" y="-1" width="22" height="50" rx="3" fill="#4d3320"/>
      <circle cy="33" r="4" fill="#d9a72e"/>
    </g>
  }
}
