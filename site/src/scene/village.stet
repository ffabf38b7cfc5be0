// The scenery, which no move changes.

pub view Sky() {
  <linearGradient id="sky" x2="0" y2="1">
    <stop offset="0" stop-color="#86b9cf"/>
    <stop offset="0.5" stop-color="#d5e5dc"/>
    <stop offset="0.8" stop-color="#fbe2b7"/>
  </linearGradient>
  <rect width="640" height="600" fill="url(#sky)"/>
  <circle cx="96" cy="380" r="86" fill="#fff3cf" opacity="0.45"/>
  <circle cx="96" cy="380" r="44" fill="#fffae6"/>
  <g class="clouds" fill="#fff" opacity="0.6">
    <Cloud x={30} y={130}/>
    <Cloud x={400} y={84}/>
    <Cloud x={190} y={206}/>
  </g>
}

view Cloud(x: Int, y: Int) {
  <path d="M {x} {y} a 15 15 0 0 1 19 -17 a 25 25 0 0 1 46 -8 a 18 18 0 0 1 28 10 a 13 13 0 0 1 19 15 z"/>
}

pub view Village() {
  <path d="M 0 420 Q 110 372 240 412 T 470 400 T 640 392 V 600 H 0 Z" fill="#b7c8b4"/>
  <path d="M 0 462 Q 140 430 300 460 T 640 440 V 600 H 0 Z" fill="#9cb59b"/>
  <path d="M 38 560 V 452 l 13 -52 l 13 52 V 560 Z" fill="#879a98"/>
  for (x, y) in [(70, 500), (136, 516), (-14, 524), (452, 508), (520, 492), (584, 520)] key x {
    <g transform="translate({x} {y})">
      <rect width="58" height="90" fill="#e6d8bd"/>
      <path d="M -6 2 L 12 -24 H 46 L 64 2 Z M 38 -22 v -11 h 7 v 11" fill="#c58f76"/>
      <path d="M 11 13 h 9 v 12 h -9 z m 27 0 h 9 v 12 h -9 z" fill="#97a5a0"/>
    </g>
  }
}

pub view Chimney() {
  <pattern id="bricks" width="44" height="36" patternUnits="userSpaceOnUse">
    <rect width="44" height="36" fill="#d9b99b"/>
    <rect x="1" y="1" width="42" height="16" rx="2" fill="#b05f45"/>
    <path d="M 0 19 h 21 v 16 h -21 z m 23 0 h 21 v 16 h -21 z" fill="#a2523d"/>
  </pattern>
  <pattern id="tiles" width="32" height="20" y="562" patternUnits="userSpaceOnUse">
    <rect width="32" height="20" fill="#6f342b"/>
    <path d="M 1 0 v 8 a 15 11 0 0 0 30 0 v -8 z" fill="#8c4434"/>
  </pattern>
  <rect y="562" width="640" height="38" fill="url(#tiles)"/>
  <rect y="553" width="640" height="10" fill="#5f2d26"/>
  <rect x="232" y="440" width="176" height="160" fill="url(#bricks)"/>
  <path d="M 232 440 h 176 v 160 h -34 V 470 H 232 z" fill="#2b120c" opacity="0.22"/>
  <rect x="216" y="424" width="208" height="26" rx="4" fill="#b5aa98"/>
}
