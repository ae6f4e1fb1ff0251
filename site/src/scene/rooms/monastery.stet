import ./shell { Shell, Tiles }

pub view Monastery() {
  <Shell wall="#9c917c" skirting="#6b6252" floor="#5d574d"/>
  <Tiles/>
  for row in 0..7 {
    <path d="M-20 {row * 30} H820" stroke="#7f7562" stroke-width="2"/>
    <path
      d="M{row % 2 * 32} {row * 30 - 15} H820"
      stroke="#7f7562"
      stroke-width="30"
      stroke-dasharray="2 62"
    />
  }
  <path d="M376 168 H464 L420 430 H190 Z" fill="#ffe9a0" opacity="0.13"/>
  <g transform="translate(420 96)" stroke="#2c2822" stroke-width="3">
    <path
      d="M-44 70 V-14 Q-44 -58 0 -80 Q44 -58 44 -14 V70 Z"
      fill="#2f5fae"
      stroke="#d6ccb4"
      stroke-width="10"
    />
    <path d="M0 -74 L34 -30 L0 -10 L-34 -30 Z M-39 30 H0 V65 H-39 Z" fill="#c23a3a"/>
    <path d="M0 30 H39 V65 H0 Z" fill="#3f8a55"/>
    <circle cy="2" r="31" fill="#f0c64a"/>
    <path
      d="M-4 -8 V12 a5 5 0 0 0 10 0 V-12 a8 8 0 0 0 -16 0 V10"
      fill="none"
      stroke-linecap="round"
    />
  </g>
  <g transform="translate(740 -4)">
    <g class="bell">
      <path d="M0 0 V150" stroke="#e6cf8f" stroke-width="3"/>
      <circle cy="82" r="7" fill="#5a4414"/>
      <path d="M-32 78 Q-20 66 -20 44 Q-18 22 0 22 Q18 22 20 44 Q20 66 32 78 Z" fill="#c79a35"/>
    </g>
  </g>
  <path d="M718 168 Q706 202 718 236 H768 Q780 202 768 168 Z" fill="#7a4d28"/>
  <path d="M714 183 h58 M714 221 h58" stroke="#33302b" stroke-width="5"/>
  <circle cx="743" cy="204" r="4" fill="#d2a63c"/>
}

pub view Candle(x: Int, y: Int) {
  <g transform="translate({x} {y})">
    <circle class="glow" cy="-32" r="20" fill="#ffd873" opacity="0.3"/>
    <rect x="-4" y="-24" width="8" height="24" fill="#fbf0d2"/>
    <path d="M0 -41 Q8 -28 0 -25 Q-8 -28 0 -41" fill="#ffb52e"/>
  </g>
}
