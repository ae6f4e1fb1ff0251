// The room, in each of its classifications. It's drawn past the picture's edges so that it can
// sway.
import ../rules/classifications { Classification }

pub view Backdrop(classification: Classification) {
  match classification {
    :office => <Office/>
    :ship => <Ship/>
    :museum => <Museum/>
    :monastery => <Monastery/>
    :wetland => <Wetland/>
  }
}

// What stands in front of the staff.
pub view Foreground(classification: Classification) {
  match classification {
    :ship => <Gull/>
    :museum => <DisplayCase/>
    :monastery => {
      <Candle x={512} y={164}/>
      <Candle x={642} y={114}/>
    }
    :wetland => <Heron/>
    :office => {}
  }
}

view Shell(wall: Literal, skirting: Literal, floor: Literal) {
  <rect x="-20" y="-20" width="840" height="230" fill={wall}/>
  <rect x="-20" y="210" width="840" height="240" fill={floor}/>
  <rect x="-20" y="199" width="840" height="12" fill={skirting}/>
}

view Boards(gap: Int) {
  for x in 0..1040 by gap { <path d="M{x} 211 l-180 240" stroke="#000" opacity="0.12"/> }
}

view Tiles() {
  <Boards gap={80}/>
  for y in 250..440 by 44 { <path d="M-20 {y} H820" stroke="#000" opacity="0.12"/> }
}

view Office() {
  <Shell wall="#c9cdb4" skirting="#8b8f78" floor="#5f7680"/>
  <Tiles/>
  <rect x="-20" y="140" width="840" height="59" fill="#b2b99c"/>
  <rect x="346" y="36" width="146" height="112" fill="#bcd6df" stroke="#f4f1e4" stroke-width="7"/>
  <path d="M350 144 V116 h24 v-14 h22 v24 h18 V94 h8 v32 h26 v-16 h40 V144 Z" fill="#8ea6b1"/>
  <path
    d="M350 44 h138 M350 53 h138 M350 62 h138 M350 71 l138 9"
    stroke="#f4f1e4"
    stroke-width="6"
  />
  <circle cx="640" cy="50" r="22" fill="#fbf6e8" stroke="#3c4046" stroke-width="4"/>
  <path
    d="M640 50 l-4 -15 M640 50 l6 9"
    stroke="#26222e"
    stroke-width="2.5"
    stroke-linecap="round"
  />
  <FilingCabinet/>
  <g transform="translate(748 104)">
    <path
      d="M0 -18 Q-34 -30 -30 -56 Q-6 -50 0 -18 Q-12 -56 4 -76 Q18 -50 0 -18 Q10 -52 34 -52 Q32 -26 0 -18"
      fill="#3f7a4a"
    />
    <path d="M-14 -20 H14 L10 2 H-10 Z" fill="#b9622f"/>
  </g>
}

view FilingCabinet() {
  <path d="M772 112 l14 -14 V218 l-14 16 Z" fill="#666d72"/>
  <path d="M714 112 l14 -14 h58 l-14 14 Z" fill="#b4babd"/>
  <rect x="714" y="112" width="58" height="122" fill="#8f979b"/>
  for y in 117..230 by 39 {
    <rect x="719" y={y} width="48" height="34" fill="#a2aaad"/>
    <rect x="734" y={y + 12} width="18" height="5" fill="#4d5357"/>
  }
}

view Ship() {
  <Shell wall="#e4e2d6" skirting="#1d2f55" floor="#9a6a3c"/>
  <Boards gap={34}/>
  <rect x="-20" y="150" width="840" height="49" fill="#35557f"/>
  <path
    d="M-20 8 H820 M-20 141 H820"
    stroke="#a9a799"
    stroke-width="5"
    stroke-dasharray="0 22"
    stroke-linecap="round"
  />
  <clipPath id="porthole"><circle r="36"/></clipPath>
  for x in [376, 472] {
    <g transform="translate({x} 72)">
      <g clip-path="url(#porthole)">
        <circle r="36" fill="#bfe2f2"/>
        <path
          class="waves"
          d="M-40 4 q10 -10 20 0 t20 0 t20 0 t20 0 t20 0 t20 0 V40 H-40 Z"
          fill="#2a73a8"
        />
      </g>
      <circle r="37" fill="none" stroke="#c79a35" stroke-width="8"/>
      <circle
        r="37"
        fill="none"
        stroke="#7a5a16"
        stroke-width="3"
        stroke-dasharray="0 19.4"
        stroke-linecap="round"
      />
    </g>
  }
  <circle cx="738" cy="76" r="31" fill="none" stroke="#fff" stroke-width="17"/>
  <circle
    cx="738"
    cy="76"
    r="31"
    fill="none"
    stroke="#d9482b"
    stroke-width="17"
    stroke-dasharray="24.35"
  />
  <g
    transform="translate(420 168)"
    fill="none"
    stroke="#5e3a1c"
    stroke-width="6"
    stroke-linecap="round"
  >
    <path d="M0 0 V60" stroke="#452a13" stroke-width="16" stroke-linecap="butt"/>
    <g class="wheel">
      <circle r="29" stroke="#b9803f"/>
      <path
        d="M-42 0 H42 M0 -42 V42 M-30 -30 L30 30 M30 -30 L-30 30"
        stroke="#d19a55"
        stroke-width="5"
      />
    </g>
    <circle r="4" stroke="#e2b33c"/>
  </g>
  <path
    d="M742 156 v70 M726 172 h32 M712 204 q30 44 60 0"
    fill="none"
    stroke="#20242b"
    stroke-width="8"
    stroke-linecap="round"
  />
  <circle cx="742" cy="148" r="8" fill="none" stroke="#20242b" stroke-width="5"/>
}

view Gull() {
  <g transform="translate(644 114)">
    <path d="M-3 0 v-10 M4 0 v-10" stroke="#e08a1e" stroke-width="2"/>
    <path
      d="M-14 -36 a8 8 0 0 1 14 4 Q10 -26 26 -24 Q14 -6 -4 -9 Q-16 -14 -14 -36"
      fill="#fff"
      stroke="#8e949a"
    />
    <path d="M-2 -24 Q12 -26 28 -22 Q10 -8 -2 -24" fill="#8e949a"/>
    <path d="M-14 -35 l-10 3 l10 2 Z" fill="#e2b33c"/>
    <circle cx="-9" cy="-35" r="1.4"/>
  </g>
}

view Museum() {
  <Shell wall="#7d2732" skirting="#e5d9bd" floor="#57493f"/>
  <Tiles/>
  <path
    d="M408 -20 h24 L500 170 H340 Z M274 -20 h24 L350 199 H222 Z"
    fill="#ffe9b0"
    opacity="0.13"
  />
  <rect x="362" y="38" width="116" height="88" fill="#24301f" stroke="#d2a63c" stroke-width="12"/>
  <rect
    x="362"
    y="38"
    width="116"
    height="88"
    fill="none"
    stroke="#8a671a"
    stroke-width="4"
    stroke-dasharray="3 5"
  />
  <path d="M386 102 h70" stroke="#9aa0a6" stroke-width="7" stroke-linecap="round"/>
  <path d="M390 94 L452 72" stroke="#cf4434" stroke-width="13" stroke-linecap="round"/>
  <Label x={420} y={150} words="Stapler at Rest"/>
  <g transform="translate(744 150)">
    <path d="M-28 0 h56 v8 h-6 v70 h6 v8 h-56 v-8 h6 v-70 h-6 Z" fill="#eee6d2"/>
    <path d="M-12 12 v62 M0 12 v62 M12 12 v62" stroke="#c9bea3" stroke-width="3"/>
    <path d="M-19 0 L-14 -34 H14 L19 0 Z M-15 -18 L-29 -32 L-25 -35 L-13 -27 Z" fill="#c9cfd3"/>
    <path d="M14 -29 q19 4 4 22 M-4 -37 h8" fill="none" stroke="#26222e" stroke-width="4"/>
  </g>
  <Label x={744} y={86} words="Kettle, ritual"/>
}

view DisplayCase() {
  <rect
    x="242"
    y="62"
    width="88"
    height="164"
    fill="#cdeaf5"
    fill-opacity="0.22"
    stroke="#d8eef5"
    stroke-width="2"
  />
  <path d="M250 110 l34 -40 M250 128 l20 -24" stroke="#fff" stroke-width="3" opacity="0.5"/>
  <rect x="238" y="218" width="96" height="22" fill="#2b2a2e"/>
  <Label x={286} y={229} words="Clive"/>
  <path
    d="M486 196 Q536 234 586 196 Q636 234 686 196"
    fill="none"
    stroke="#c22a3c"
    stroke-width="6"
  />
  for x in [486, 586, 686] {
    <path d="M{x} 192 v54 m-9 0 h18" stroke="#d2a63c" stroke-width="5" stroke-linecap="round"/>
    <circle cx={x} cy="189" r="6" fill="#e9c45f"/>
  }
}

view Label(x: Int, y: Int, words: Str) {
  <rect x={x - 44} y={y - 8} width="88" height="16" fill="#fbf6e8"/>
  <text
    x={x}
    y={y + 4}
    font-size="11"
    font-family="Georgia, serif"
    font-style="italic"
    text-anchor="middle"
  >
    {words}
  </text>
}

view Monastery() {
  <Shell wall="#9c917c" skirting="#6b6252" floor="#5d574d"/>
  <Tiles/>
  for row in 0..7 {
    <path d="M-20 {row * 30} H820" stroke="#7f7562" stroke-width="2"/>
    <path
      d="M{row % 2 * 32} {row * 30 - 15} H820"
      stroke="#7f7562"
      stroke-width="30"
      stroke-dasharray="2 62"
    />
  }
  <path d="M376 168 H464 L420 430 H190 Z" fill="#ffe9a0" opacity="0.13"/>
  <g transform="translate(420 96)" stroke="#2c2822" stroke-width="3">
    <path
      d="M-44 70 V-14 Q-44 -58 0 -80 Q44 -58 44 -14 V70 Z"
      fill="#2f5fae"
      stroke="#d6ccb4"
      stroke-width="10"
    />
    <path d="M0 -74 L34 -30 L0 -10 L-34 -30 Z M-39 30 H0 V65 H-39 Z" fill="#c23a3a"/>
    <path d="M0 30 H39 V65 H0 Z" fill="#3f8a55"/>
    <circle cy="2" r="31" fill="#f0c64a"/>
    <path
      d="M-4 -8 V12 a5 5 0 0 0 10 0 V-12 a8 8 0 0 0 -16 0 V10"
      fill="none"
      stroke-linecap="round"
    />
  </g>
  <g transform="translate(740 -4)">
    <g class="bell">
      <path d="M0 0 V150" stroke="#e6cf8f" stroke-width="3"/>
      <circle cy="82" r="7" fill="#5a4414"/>
      <path d="M-32 78 Q-20 66 -20 44 Q-18 22 0 22 Q18 22 20 44 Q20 66 32 78 Z" fill="#c79a35"/>
    </g>
  </g>
  <path d="M718 168 Q706 202 718 236 H768 Q780 202 768 168 Z" fill="#7a4d28"/>
  <path d="M714 183 h58 M714 221 h58" stroke="#33302b" stroke-width="5"/>
  <circle cx="743" cy="204" r="4" fill="#d2a63c"/>
}

view Candle(x: Int, y: Int) {
  <g transform="translate({x} {y})">
    <circle class="glow" cy="-32" r="20" fill="#ffd873" opacity="0.3"/>
    <rect x="-4" y="-24" width="8" height="24" fill="#fbf0d2"/>
    <path d="M0 -41 Q8 -28 0 -25 Q-8 -28 0 -41" fill="#ffb52e"/>
  </g>
}

view Wetland() {
  <Shell wall="#b5c6a0" skirting="#5a6b3a" floor="#55703c"/>
  <path
    d="M-20 -20 H820 V20 Q740 70 690 24 T560 30 T420 14 T280 26 T120 8 T-20 30 Z"
    fill="#8ba672"
  />
  <path d="M-20 280 Q120 236 330 250 T820 262 V450 H-20 Z" fill="#3f7f86"/>
  <rect x="346" y="52" width="146" height="92" fill="#6b4a2f" stroke="#f4f1e4" stroke-width="7"/>
  <rect x="358" y="84" width="122" height="24" fill="#1b1712"/>
  for x in [382, 398, 440, 456] {
    <circle cx={x} cy="96" r="7" fill="#9fd4e6" stroke="#565b63" stroke-width="3"/>
  }
  for x in [176, 214, 352, 396, 452, 700, 786] { <Reeds x={x}/> }
  for i in 0..9 {
    <path
      transform="translate({40 + i * 91} {290 + i * 53 % 130})"
      d="M0 0 l16 -4 a19 9 0 1 0 2 6 Z"
      fill="#79b356"
    />
  }
  <path class="drip" d="M236 0 q7 12 0 14 q-7 -2 0 -14" fill="#3f8fb8"/>
}

view Reeds(x: Int) {
  <g transform="translate({x} 220)" fill="none" stroke-linecap="round">
    <path
      d="M0 0 q-4 -36 -20 -56 M2 0 V-70 M4 0 q4 -30 20 -46 M-2 0 q-4 -30 -8 -52"
      stroke="#3c6130"
      stroke-width="3"
    />
    <path d="M2 -56 v-18 M-9 -46 l-3 -14" stroke="#6b4226" stroke-width="7"/>
  </g>
}

view Heron() {
  <g transform="translate(742 150)" stroke-linecap="round">
    <path d="M0 16 V96 M8 16 l12 34 l-18 8" fill="none" stroke="#8a7434" stroke-width="3"/>
    <path
      d="M-14 -4 Q-30 -26 -12 -40 Q2 -54 -12 -64"
      fill="none"
      stroke="#e9edee"
      stroke-width="10"
    />
    <path d="M-20 -12 Q22 -24 42 28 Q-14 30 -20 -12" fill="#7f919e"/>
    <path d="M-16 -69 l-30 8 l30 1 Z" fill="#e2b33c"/>
    <path d="M-13 -66 h0.1 M-8 -69 l18 4" stroke="#20242b" stroke-width="3"/>
  </g>
}
