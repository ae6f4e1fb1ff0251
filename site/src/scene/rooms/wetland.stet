import ./shell { Shell }

pub view Wetland() {
  <Shell wall="#b5c6a0" skirting="#5a6b3a" floor="#55703c"/>
  <path
    d="M-20 -20 H820 V20 Q740 70 690 24 T560 30 T420 14 T280 26 T120 8 T-20 30 Z"
    fill="#8ba672"
  />
  <path d="M-20 280 Q120 236 330 250 T820 262 V450 H-20 Z" fill="#3f7f86"/>
  <rect x="346" y="52" width="146" height="92" fill="#6b4a2f" stroke="#f4f1e4" stroke-width="7"/>
  <rect x="358" y="84" width="122" height="24" fill="#1b1712"/>
  for x in [382, 398, 440, 456] {
    <circle cx={x} cy="96" r="7" fill="#9fd4e6" stroke="#565b63" stroke-width="3"/>
  }
  for x in [176, 214, 352, 396, 452, 700, 786] { <Reeds x={x}/> }
  for i in 0..9 {
    <path
      transform="translate({40 + i * 91} {290 + i * 53 % 130})"
      d="M0 0 l16 -4 a19 9 0 1 0 2 6 Z"
      fill="#79b356"
    />
  }
  <path class="drip" d="M236 0 q7 12 0 14 q-7 -2 0 -14" fill="#3f8fb8"/>
}

pub view Heron() {
  <g transform="translate(742 150)" stroke-linecap="round">
    <path d="M0 16 V96 M8 16 l12 34 l-18 8" fill="none" stroke="#8a7434" stroke-width="3"/>
    <path
      d="M-14 -4 Q-30 -26 -12 -40 Q2 -54 -12 -64"
      fill="none"
      stroke="#e9edee"
      stroke-width="10"
    />
    <path d="M-20 -12 Q22 -24 42 28 Q-14 30 -20 -12" fill="#7f919e"/>
    <path d="M-16 -69 l-30 8 l30 1 Z" fill="#e2b33c"/>
    <path d="M-13 -66 h0.1 M-8 -69 l18 4" stroke="#20242b" stroke-width="3"/>
  </g>
}

view Reeds(x: Int) {
  <g transform="translate({x} 220)" fill="none" stroke-linecap="round">
    <path
      d="M0 0 q-4 -36 -20 -56 M2 0 V-70 M4 0 q4 -30 20 -46 M-2 0 q-4 -30 -8 -52"
      stroke="#3c6130"
      stroke-width="3"
    />
    <path d="M2 -56 v-18 M-9 -46 l-3 -14" stroke="#6b4226" stroke-width="7"/>
  </g>
}
