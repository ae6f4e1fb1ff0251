import ./shell { Shell, Tiles }

pub view Museum() {
  <Shell wall="#7d2732" skirting="#e5d9bd" floor="#57493f"/>
  <Tiles/>
  <path
    d="M408 -20 h24 L500 170 H340 Z M274 -20 h24 L350 199 H222 Z"
    fill="#ffe9b0"
    opacity="0.13"
  />
  <rect x="362" y="38" width="116" height="88" fill="#24301f" stroke="#d2a63c" stroke-width="12"/>
  <rect
    x="362"
    y="38"
    width="116"
    height="88"
    fill="none"
    stroke="#8a671a"
    stroke-width="4"
    stroke-dasharray="3 5"
  />
  <path d="M386 102 h70" stroke="#9aa0a6" stroke-width="7" stroke-linecap="round"/>
  <path d="M390 94 L452 72" stroke="#cf4434" stroke-width="13" stroke-linecap="round"/>
  <Label x={420} y={150} words="Stapler at Rest"/>
  <g transform="translate(744 150)">
    <path d="M-28 0 h56 v8 h-6 v70 h6 v8 h-56 v-8 h6 v-70 h-6 Z" fill="#eee6d2"/>
    <path d="M-12 12 v62 M0 12 v62 M12 12 v62" stroke="#c9bea3" stroke-width="3"/>
    <path d="M-19 0 L-14 -34 H14 L19 0 Z M-15 -18 L-29 -32 L-25 -35 L-13 -27 Z" fill="#c9cfd3"/>
    <path d="M14 -29 q19 4 4 22 M-4 -37 h8" fill="none" stroke="#26222e" stroke-width="4"/>
  </g>
  <Label x={744} y={86} words="Kettle, ritual"/>
}

pub view DisplayCase() {
  <rect
    x="242"
    y="62"
    width="88"
    height="164"
    fill="#cdeaf5"
    fill-opacity="0.22"
    stroke="#d8eef5"
    stroke-width="2"
  />
  <path d="M250 110 l34 -40 M250 128 l20 -24" stroke="#fff" stroke-width="3" opacity="0.5"/>
  <rect x="238" y="218" width="96" height="22" fill="#2b2a2e"/>
  <Label x={286} y={229} words="Clive"/>
  <path
    d="M486 196 Q536 234 586 196 Q636 234 686 196"
    fill="none"
    stroke="#c22a3c"
    stroke-width="6"
  />
  for x in [486, 586, 686] {
    <path d="M{x} 192 v54 m-9 0 h18" stroke="#d2a63c" stroke-width="5" stroke-linecap="round"/>
    <circle cx={x} cy="189" r="6" fill="#e9c45f"/>
  }
}

view Label(x: Int, y: Int, words: Str) {
  <rect x={x - 44} y={y - 8} width="88" height="16" fill="#fbf6e8"/>
  <text
    x={x}
    y={y + 4}
    font-size="11"
    font-family="Georgia, serif"
    font-style="italic"
    text-anchor="middle"
  >
    {words}
  </text>
}
