// The biscuit tin, which has a glass front. One delivery fills it, and any more pile up on top.

const stacks = 5

pub view Tin(biscuits: Int) {
  <g class="tin" transform="translate(20 392)">
    <ellipse cx="60" cy="25" rx="70" ry="7" opacity="0.22"/>
    <rect x="0" y="-46" width="120" height="48" fill="#2b2430"/>
    for at in 0..biscuits {
      (stack, layer) = (at % stacks, at / stacks)
      <rect
        class="biscuit"
        x={5 + 22 * stack + (layer + stack) % 2 * 2}
        y={-10 - 10 * layer}
        width="20"
        height="9"
        rx="4"
        fill={if at % 3 == 1 { "#8a5228" } else { "#eab865" }}
        stroke="#5b3412"
      />
    }
    if biscuits == 0 {
      <path
        d="M24 -2 h2 M33 -2 h0.1 M66 -2 h3 M95 -2 h1"
        stroke="#eab865"
        stroke-width="3"
        stroke-linecap="round"
      />
    }
    <path d="M10 -8 l20 -32 M22 -8 l9 -14" stroke="#fff" stroke-width="3" opacity="0.22"/>
    <path d="M0 -46 V2 H120 V-46" fill="none" stroke="#b5332a" stroke-width="7"/>
    <rect x="-3.5" y="0" width="127" height="25" rx="3" fill="#b5332a"/>
    <path d="M-5 -45 H125 M-3 24 H123" stroke="#e2b33c" stroke-width="3" stroke-linecap="round"/>
    <text
      x="60"
      y="18"
      font-size="16"
      font-family="Georgia, serif"
      font-weight="700"
      text-anchor="middle"
      fill="#fbf0d2"
    >
      "BISCUITS"
    </text>
  </g>
}
