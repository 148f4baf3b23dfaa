// The cat can't sleep on a crooked shelf. It stares at the low end until that's been put right.

pub view Cat(tilt: Int) {
  is_asleep = tilt == 0

  <g class="cat" class.asleep={is_asleep}>
    <path class="tail" d="M28 -8C62 -4 64 -30 54 -52"/>
    <g class="body">
      <path class="fur" d="M-34 0C-46 -30 -26 -70 0 -70S46 -30 34 0Z"/>
      <path class="bib" d="M-15 -56Q0 -8 15 -56Z"/>
    </g>
    <path class="paws" d="M-17 -5H-9M9 -5H17"/>
    <g class="head">
      <path class="fur" d="M-31 -4L-29 -40L-10 -25H10L29 -40L31 -4C34 30 -34 30 -31 -4Z"/>
      <path class="pink" d="M-25 -31L-15 -23L-25 -18ZM25 -31L15 -23L25 -18ZM-4 5H4L0 10Z"/>
      <path class="whiskers" d="M-16 9L-42 5M-16 12L-41 16M16 9L42 5M16 12L41 16"/>
      if is_asleep {
        <path class="lids" d="M-21 -4Q-13 4 -5 -4M5 -4Q13 4 21 -4"/>
      } else {
        for x in [-13, 13] {
          <circle class="eye" cx={x} cy="-5" r="9"/>
          <ellipse
            class="pupil"
            cx={x}
            cy="-4"
            rx="3.5"
            ry="6"
            style.translate="{if tilt > 0 { 4 } else { -4 }}px"
          />
        }
      }
    </g>
    if is_asleep {
      for z in 0..3 {
        <text x="-50" y="-62" style.animation-delay="{z + 1}s">"z"</text>
      }
    }
  </g>
}
