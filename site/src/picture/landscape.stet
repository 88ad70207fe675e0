// The dry country behind the pitcher, at noon or, in dark mode, at dusk.

pub view Landscape() {
  <svg
    class="landscape"
    viewBox="0 0 1600 500"
    preserveAspectRatio="xMidYMax slice"
    aria-hidden="true"
  >
    <path
      class="far"
      d="M 0 250 Q 140 150 300 215 T 600 200 T 900 240 T 1230 170 T 1600 230 V 500 H 0 Z"
    />
    <path class="middle" d="M 0 350 Q 200 270 430 330 T 860 335 T 1250 320 T 1600 290 V 500 H 0 Z"/>
    <Cypress x={395} y={328} size={0.7}/>
    <Cypress x={425} y={335} size={0.5}/>
    <Cypress x={1175} y={315} size={0.6}/>
    <path class="near" d="M 0 420 Q 260 385 560 425 T 1100 425 T 1600 400 V 500 H 0 Z"/>
    <Olive x={170} y={425} size={1.0}/>
    <Olive x={1120} y={440} size={0.6}/>
    <Cypress x={1500} y={420} size={1.2}/>
    <Cypress x={1548} y={415} size={0.9}/>
    for x in [60, 330, 372, 505, 1060, 1215, 1250, 1440] {
      <path
        class="grass"
        d="M {x} 502 q -2 -18 -14 -28 m 14 28 q 0 -24 -3 -40 m 3 40 q 3 -20 12 -33 m -12 33 q 8 -12 21 -16"
      />
    }
  </svg>
}

view Cypress(x: Int, y: Int, size: F64) {
  <path
    class="leaves"
    transform="translate({x} {y}) scale({size})"
    d="M -8 0 C -24 -30 -12 -90 0 -130 C 12 -90 24 -30 8 0 Z"
  />
}

view Olive(x: Int, y: Int, size: F64) {
  <g transform="translate({x} {y}) scale({size})">
    <path
      class="trunk"
      d="M 0 0 C 10 -25 -12 -40 -2 -75 M 0 -35 Q 18 -48 30 -72 M -4 -50 Q -22 -55 -32 -72"
    />
    <ellipse class="leaves" cx="-38" cy="-82" rx="36" ry="22"/>
    <ellipse class="leaves" cx="36" cy="-84" rx="40" ry="23"/>
    <ellipse class="leaves" cx="-2" cy="-104" rx="44" ry="27"/>
  </g>
}
