// The pole that the nest is moving to, and the stork that's waiting for it.
import ../play
import ../woods { wood }

pub view NewHome() {
  <g transform="translate(572 196)" stroke-linecap="round">
    <path d="M 0 0 V 300 M 0 26 L -20 2 M 0 26 L 20 2" stroke="#9b9382" stroke-width="4"/>
    <path d="M -32 0 H 32" stroke="#7d705c" stroke-width="5"/>
    if play.phase == :cleared {
      <Stork/>
      <path
        class="lining"
        d="M -27 -3 v {-play.weights.size} a 7 7 0 0 1 9 -8 a 8 8 0 0 1 13 -2 a 8 8 0 0 1 13 0 a 7 7 0 0 1 11 3 a 6 6 0 0 1 8 7 V -3 Z"
        fill="#6b9238"
      />
    }
    for at, stick in play.job.taken key stick {
      tilt = if at % 2 == 0 { 6 } else { -7 }
      <g
        class="moved"
        transform="translate({at % 3 * 4 - 4} {-4.0 - F64(at) * 1.6}) rotate({tilt})"
      >
        <path d="M -33 0 Q 0 4 33 0" stroke="#4a3220" stroke-width="4.4"/>
        <path d="M -33 0 Q 0 4 33 0" stroke={wood(stick).color} stroke-width="3" opacity="0.75"/>
      </g>
    }
  </g>
}

// It stands on the origin, facing left.
view Stork() {
  <g class="stork" role="img" aria-label="A stork stands in its new nest">
    <path
      d="M -3 -4 l 1 -22 l -2 -22 M 6 -4 l 2 -22 l -4 -22"
      fill="none"
      stroke="#d2452f"
      stroke-width="1.8"
    />
    <path
      d="M -24 -96 c -2 -9 11 -11 12 -1 c 1 8 -4 15 1 20 c 16 -6 33 10 44 28 c -16 -1 -24 4 -36 2 c -24 -6 -21 -27 -17 -43 q 0 -4 -4 -6 z"
      fill="#fffdf8"
      stroke="#b9b2a2"
      stroke-width="0.5"
    />
    <path
      d="M -7 -57 q 14 2 24 -8 q 12 10 22 25 l -10 -3 l 2 4 l -11 -4 q -20 0 -27 -14 z"
      fill="#2b2a2c"
    />
    <path class="beak" d="M -23 -96.5 L -47 -89 L -22 -93.5 Z" fill="#bf3a26"/>
    <path d="M -23.5 -99.5 L -48 -89.5 L -22 -95.5 Z" fill="#df4e33"/>
    <circle cx="-19.5" cy="-98.5" r="1.1" fill="#2b2a2c"/>
  </g>
}

pub view CirclingStork() {
  <g class="circling" class.gone={play.phase == :cleared}>
    <path d="M -14 2 l -26 5 M -14 1 l -27 2" stroke="#d2452f" stroke-width="1.3"/>
    <path d="M -20 0 Q -4 -8 12 -3 L 28 -4 q 6 0 4 3 L 12 3 Q -4 8 -20 0 Z" fill="#fffdf8"/>
    <path d="M 31 -4 L 48 0 L 31 -1 Z" fill="#df4e33"/>
    <g class="wing">
      <path
        d="M 6 -2 Q 12 -22 -8 -42 l -1 5 l -7 -4 l 2 7 l -6 -1 l 4 6 Q -10 -16 -11 -2 Z"
        fill="#2b2a2c"
      />
      <path d="M 7 -1 Q 12 -19 -1 -32 Q -6 -20 -4 -1 Z" fill="#fffdf8"/>
    </g>
  </g>
}
