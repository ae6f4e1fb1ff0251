import ./shell { Boards, Shell }

pub view Ship() {
  <Shell wall="#e4e2d6" skirting="#1d2f55" floor="#9a6a3c"/>
  <Boards gap={34}/>
  <rect x="-20" y="150" width="840" height="49" fill="#35557f"/>
  <path
    d="M-20 8 H820 M-20 141 H820"
    stroke="#a9a799"
    stroke-width="5"
    stroke-dasharray="0 22"
    stroke-linecap="round"
  />
  <clipPath id="porthole"><circle r="36"/></clipPath>
  for x in [376, 472] {
    <g transform="translate({x} 72)">
      <g clip-path="url(#porthole)">
        <circle r="36" fill="#bfe2f2"/>
        <path
          class="waves"
          d="M-40 4 q10 -10 20 0 t20 0 t20 0 t20 0 t20 0 t20 0 V40 H-40 Z"
          fill="#2a73a8"
        />
      </g>
      <circle r="37" fill="none" stroke="#c79a35" stroke-width="8"/>
      <circle
        r="37"
        fill="none"
        stroke="#7a5a16"
        stroke-width="3"
        stroke-dasharray="0 19.4"
        stroke-linecap="round"
      />
    </g>
  }
  <circle cx="738" cy="76" r="31" fill="none" stroke="#fff" stroke-width="17"/>
  <circle
    cx="738"
    cy="76"
    r="31"
    fill="none"
    stroke="#d9482b"
    stroke-width="17"
    stroke-dasharray="24.35"
  />
  <g
    transform="translate(420 168)"
    fill="none"
    stroke="#5e3a1c"
    stroke-width="6"
    stroke-linecap="round"
  >
    <path d="M0 0 V60" stroke="#452a13" stroke-width="16" stroke-linecap="butt"/>
    <g class="wheel">
      <circle r="29" stroke="#b9803f"/>
      <path
        d="M-42 0 H42 M0 -42 V42 M-30 -30 L30 30 M30 -30 L-30 30"
        stroke="#d19a55"
        stroke-width="5"
      />
    </g>
    <circle r="4" stroke="#e2b33c"/>
  </g>
  <path
    d="M742 156 v70 M726 172 h32 M712 204 q30 44 60 0"
    fill="none"
    stroke="#20242b"
    stroke-width="8"
    stroke-linecap="round"
  />
  <circle cx="742" cy="148" r="8" fill="none" stroke="#20242b" stroke-width="5"/>
}

pub view Gull() {
  <g transform="translate(644 114)">
    <path d="M-3 0 v-10 M4 0 v-10" stroke="#e08a1e" stroke-width="2"/>
    <path
      d="M-14 -36 a8 8 0 0 1 14 4 Q10 -26 26 -24 Q14 -6 -4 -9 Q-16 -14 -14 -36"
      fill="#fff"
      stroke="#8e949a"
    />
    <path d="M-2 -24 Q12 -26 28 -22 Q10 -8 -2 -24" fill="#8e949a"/>
    <path d="M-14 -35 l-10 3 l10 2 Z" fill="#e2b33c"/>
    <circle cx="-9" cy="-35" r="1.4"/>
  </g>
}
