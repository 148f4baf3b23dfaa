// The things that stand on the shelves. Each is drawn upward from the middle of its base.
import ./house { Room }

pub type Ornament =
  | teapot
  | jam
  | cups
  | milk
  | books
  | clock
  | inkwell
  | globe
  | cactus
  | tulips
  | watering_can
  | fern
  | glue
  | paint
  | pencils
  | plane

pub table ornaments_in(room: Room) -> (Ornament, Ornament, Ornament, Ornament) {
  :kitchen    => (:jam, :teapot, :milk, :cups)
  :study      => (:inkwell, :books, :globe, :clock)
  :greenhouse => (:cactus, :tulips, :fern, :watering_can)
  :workshop   => (:plane, :pencils, :glue, :paint)
}

pub view Drawing(ornament: Ornament) {
  match ornament {
    :teapot => <Teapot/>
    :jam => <Jam/>
    :cups => <Cups/>
    :milk => <Milk/>
    :books => <Books/>
    :clock => <MantelClock/>
    :inkwell => <Inkwell/>
    :globe => <Globe/>
    :cactus => <Cactus/>
    :tulips => <Tulips/>
    :watering_can => <WateringCan/>
    :fern => <Fern/>
    :glue => <Glue/>
    :paint => <Paint/>
    :pencils => <Pencils/>
    :plane => <Plane/>
  }
}

view Stroke(d: Literal, color: Literal, width: Int) {
  <path d={d} fill="none" stroke={color} stroke-width={width} stroke-linecap="round"/>
}

view Teapot() {
  <Stroke d="M30 -48C58 -56 58 -14 30 -18" color="#2c5f9e" width={7}/>
  <path d="M-30 -14C-50 -18 -46 -42 -58 -52H-47C-40 -46 -42 -36 -30 -36Z" fill="#2c5f9e"/>
  <path d="M-22 0C-46 -16 -40 -58 -16 -60H16C40 -58 46 -16 22 0Z" fill="#3b78c2"/>
  <path d="M-19 -60Q0 -76 19 -60Z" fill="#2c5f9e"/>
  <circle cy="-72" r="5" fill="#fbf4e4"/>
  <Stroke d="M-20 -36h0M0 -42h0M20 -36h0M-10 -20h0M10 -20h0" color="#fbf4e4" width={9}/>
}

view Jam() {
  <rect x="-23" y="-52" width="46" height="52" rx="9" fill="#b3263c"/>
  <path d="M-20 -64H20L28 -45L14 -50L6 -43L-5 -50L-15 -44L-28 -46Z" fill="#fbf4e4"/>
  <Stroke d="M-22 -55H22" color="#d9534f" width={3}/>
  <rect x="-15" y="-33" width="30" height="22" rx="4" fill="#fbf4e4"/>
  <Stroke d="M-4 -21h0M4 -21h0" color="#b3263c" width={8}/>
}

view Cups() {
  <Stroke d="M20 -22C38 -26 34 -6 16 -9" color="#e07a3c" width={5}/>
  <path d="M-24 -29H24C24 -8 16 0 10 0H-10C-16 0 -24 -8 -24 -29Z" fill="#e07a3c"/>
  <g transform="translate(0 -26) rotate(-8)">
    <Stroke d="M-20 -22C-38 -26 -34 -6 -16 -9" color="#f2c230" width={5}/>
    <path d="M-24 -29H24C24 -8 16 0 10 0H-10C-16 0 -24 -8 -24 -29Z" fill="#f2c230"/>
  </g>
}

view Milk() {
  <path d="M-11 -88H11V-72L22 -52V-6Q22 0 16 0H-16Q-22 0 -22 -6V-52L-11 -72Z" fill="#ffffff"/>
  <rect x="-14" y="-95" width="28" height="10" rx="3" fill="#d9534f"/>
  <path d="M-22 -40H22V-16H-22Z" fill="#7db6e0"/>
  <circle cy="-28" r="7" fill="#ffffff"/>
}

view Books() {
  <rect x="-46" y="-84" width="21" height="84" rx="2" fill="#2f6b4f"/>
  <rect x="-24" y="-96" width="17" height="96" rx="2" fill="#8e2f3c"/>
  <rect x="-6" y="-76" width="22" height="76" rx="2" fill="#2c4a7c"/>
  <rect x="33" y="-74" width="16" height="74" rx="2" fill="#d99a2b" transform="rotate(-13 33 0)"/>
  <Stroke
    d="M-41 -70h11M-41 -14h11M-20 -82h9M-20 -75h9M-1 -60h12M-1 -14h12"
    color="#f0c64a"
    width={3}
  />
}

view MantelClock() {
  <path d="M-42 0V-10C-26 -12 -34 -66 0 -66S26 -12 42 -10V0Z" fill="#63320f"/>
  <circle cy="-38" r="20" fill="#fbf4e4" stroke="#d9a72e" stroke-width="3"/>
  <Stroke d="M0 -38L-8 -44M0 -38L11 -47" color="#2b2118" width={3}/>
}

view Inkwell() {
  <path d="M2 -32C0 -62 14 -88 38 -98C38 -74 26 -48 2 -40Z" fill="#ffffff"/>
  <Stroke d="M0 -28Q10 -62 30 -88" color="#b9a584" width={2}/>
  <path d="M-22 0V-16L-10 -26V-34H10V-26L22 -16V0Z" fill="#22304d"/>
  <rect x="-11" y="-17" width="22" height="11" rx="2" fill="#fbf4e4"/>
}

view Globe() {
  <path d="M-20 0Q-4 -8 -3 -22H3Q4 -8 20 0Z" fill="#99701a"/>
  <circle cy="-58" r="31" fill="#5aa3c9"/>
  <path
    d="M-24 -74Q-8 -88 -2 -76T-10 -60T-10 -36Q-22 -48 -18 -58ZM8 -70Q24 -76 28 -60T14 -40Q4 -54 8 -70Z"
    fill="#a9cf7c"
  />
  <Stroke d="M16 -92A37 37 0 0 1 -16 -24" color="#d9a72e" width={4}/>
}

view Pot() {
  <path d="M-20 -28H20L15 0H-15Z" fill="#c8643a"/>
  <rect x="-24" y="-36" width="48" height="11" rx="2" fill="#db7a4c"/>
}

view Cactus() {
  <Stroke d="M0 -36V-70" color="#3f8f5a" width={20}/>
  <Stroke d="M0 -48H-12Q-20 -48 -20 -62M0 -54H12Q20 -54 20 -70" color="#3f8f5a" width={10}/>
  <circle cy="-82" r="6" fill="#ec6a9c"/>
  <Pot/>
}

view Tulips() {
  <Stroke d="M0 -36V-88M-4 -36Q-8 -60 -24 -72M4 -36Q10 -58 24 -68" color="#3f8f5a" width={4}/>
  for (x, y, turn) in [(0, -84, 0), (-22, -69, -30), (22, -66, 30)] key turn {
    <path
      d="M0 0C-14 0 -12 -18 -10 -24L-4 -17L0 -25L4 -17L10 -24C12 -18 14 0 0 0Z"
      fill={if turn == 0 { "#f2b705" } else { "#d6404f" }}
      transform="translate({x} {y}) rotate({turn})"
    />
  }
  <Pot/>
}

view Fern() {
  for turn in [-56, 56, -28, 28, 0] {
    <path
      d="M0 0C-16 -24 -12 -50 0 -66C12 -50 16 -24 0 0Z"
      fill={if turn.abs() == 28 { "#2f6b4f" } else { "#57a866" }}
      transform="translate(0 -32) rotate({turn})"
    />
  }
  <Pot/>
}

view WateringCan() {
  <Stroke d="M20 -44C48 -52 46 -12 22 -12M-20 -12L-44 -48" color="#5f7f8c" width={6}/>
  <path d="M-56 -46L-40 -58L-40 -42Z" fill="#46626e"/>
  <path d="M-20 -54H20L25 0H-25Z" fill="#7fa0ad"/>
  <Stroke d="M-19 -42H19M-22 -12H22" color="#5f7f8c" width={3}/>
}

view Glue() {
  <path d="M-9 -66V-76H-5L-2 -96H2L5 -76H9V-66Z" fill="#e8702a"/>
  <path
    d="M-22 -4V-50Q-22 -66 -8 -66H8Q22 -66 22 -50V-4Q22 0 18 0H-18Q-22 0 -22 -4Z"
    fill="#ffffff"
  />
  <path d="M-22 -46H22V-12H-22Z" fill="#2c5f9e"/>
  <path d="M0 -41C12 -26 7 -18 0 -18S-12 -26 0 -41Z" fill="#ffffff"/>
}

view Paint() {
  <Stroke d="M8 -50L22 -80" color="#9c5526" width={8}/>
  <rect x="-28" y="-54" width="56" height="54" rx="3" fill="#aab3bd"/>
  <path
    d="M-28 -54H28V-42Q22 -34 17 -42V-26Q11 -18 6 -26V-42H-8V-34Q-14 -27 -19 -34V-43H-28Z"
    fill="#1f9a8f"
  />
  <Stroke d="M-28 -55H28M-28 -2H28" color="#7d8793" width={4}/>
}

view Pencils() {
  <Stroke d="M-8 -30L-22 -82" color="#d6404f" width={7}/>
  <Stroke d="M10 -30L22 -76" color="#2c5f9e" width={7}/>
  <rect x="-7" y="-100" width="14" height="70" fill="#f2c230"/>
  <Stroke d="M-6 -90h6M-6 -80h4M-6 -70h6M-6 -60h4" color="#2b2118" width={2}/>
  <rect x="-21" y="-48" width="42" height="48" rx="4" fill="#59616d"/>
  <Stroke d="M-19 -34H19M-19 -24H19M-19 -14H19" color="#7d8793" width={2}/>
}

view Plane() {
  <Stroke d="M-30 -14V-30M26 -14Q20 -30 32 -42" color="#9c5526" width={11}/>
  <Stroke d="M-8 -14L12 -46" color="#aab3bd" width={8}/>
  <path d="M-44 0V-12H-20Q-4 -34 12 -14L44 -10V0Z" fill="#39404b"/>
}
