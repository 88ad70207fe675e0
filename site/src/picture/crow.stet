// The crow. She's drawn facing left with her feet at the origin, and crow.css bends her into each
// pose.
import ./outline { Point }
import ./pot { Side }

pub type Stance = perched | hovering | drinking

// Where the tip of her beak is while she hovers. It follows from the angles in crow.css.
const hovering_beak = Point { x: -2.45, y: -0.9 }

// How far she reaches from the tip of her beak while she hovers, with her wings up.
pub const hovering_height = 3.0
pub const hovering_length = 5.2

// Where her feet have to be for her to hover with her beak at a point, and her tail to one side.
pub fn feet_for_beak(beak: Point, tail: Side) -> Point {
  beak - Point { x: hovering_beak.x * tail.sign, y: hovering_beak.y }
}

pub view Crow(stance: Stance, feet: Point, tail: Side) {
  <g
    class="crow {stance.name}"
    style.transform="translate({feet.x}px, {feet.y}px) scaleX({tail.sign})"
  >
    <path
      class="legs"
      d="M 0.05 -0.95 L 0.12 -0.5 L -0.08 0 m -0.26 0 h 0.46 M 0.15 -1 L 0.48 -0.5 L 0.3 0 m -0.22 0 h 0.44"
    />
    <g class="body">
      <g class="far"><SpreadWing/></g>
      <path
        class="tail"
        d="M 0.8 -0.85 L 2.45 -0.22 L 2.47 -0.4 L 2.68 -0.4 L 2.62 -0.58 L 2.8 -0.66 L 1.25 -1.6 Z"
      />
      <path
        class="plumage"
        d="M -1.05 -2.5 C -1.3 -1.6 -0.7 -0.72 0.25 -0.68 C 0.8 -0.66 1.3 -0.8 1.65 -1.1 C 1.3 -1.9 0.55 -2.3 0.02 -2.8 Z"
      />
      <Head/>
      <g class="folded">
        <path
          class="wing"
          d="M -0.5 -2 C -0.2 -2.55 0.9 -2.15 2.05 -0.85 C 1.1 -0.85 -0.65 -1.05 -0.5 -2 Z"
        />
        <path
          class="sheen"
          d="M -0.2 -1.98 Q 0.5 -2.05 1.3 -1.35 M -0.1 -1.68 Q 0.5 -1.55 1.5 -1.08 M 0.1 -1.38 Q 0.45 -1.2 0.95 -1.1"
        />
      </g>
      <SpreadWing/>
    </g>
  </g>
}

view Head() {
  <g class="head">
    <path
      class="plumage"
      d="M -1.12 -2.95 C -0.9 -3.42 -0.1 -3.4 0.05 -2.75 C 0.15 -2.2 -0.5 -1.9 -0.92 -2.02 L -0.95 -2.18 L -1.1 -2.16 L -1.06 -2.32 L -1.18 -2.36 Z"
    />
    <path class="bill lower" d="M -1.05 -2.68 L -1.95 -2.6 Q -1.55 -2.42 -1.08 -2.44 Z"/>
    <path class="bill" d="M -1.02 -3.02 Q -1.7 -3.02 -2.07 -2.58 L -1.02 -2.64 Z"/>
    <g class="eye">
      <circle class="iris" cx="-0.72" cy="-2.87" r="0.13"/>
      <circle class="pupil" cx="-0.75" cy="-2.86" r="0.08"/>
    </g>
  </g>
}

view SpreadWing() {
  <g class="spread">
    <path
      class="wing"
      d="M -0.3 -2 C -0.1 -2.9 0.7 -3.6 2.1 -3.85 L 1.85 -3.5 L 2.4 -3.5 L 1.98 -3.15 L 2.42 -3.05 L 1.92 -2.78 L 2.2 -2.58 L 1.7 -2.38 L 1.8 -2.12 C 1.4 -1.5 -0.3 -1.1 -0.3 -2 Z"
    />
    <path
      class="sheen"
      d="M 0.15 -2.2 Q 0.6 -3 1.5 -3.35 M 0.45 -2 Q 0.9 -2.6 1.6 -2.85 M 0.7 -1.8 Q 1 -2.15 1.4 -2.3"
    />
  </g>
}
