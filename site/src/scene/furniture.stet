// The things that stay in the room, whatever it is.

pub view Sign(words: Str, is_reinstated: Bool) {
  live ink: Literal = if is_reinstated { "#1f6b45" } else { "#b5332a" }

  <g transform="translate(128 40)" text-anchor="middle" font-weight="700">
    <rect
      x="-102"
      y="-17"
      width="204"
      height="34"
      rx="3"
      fill="#2b2a2e"
      stroke="#d8bd72"
      stroke-width="2"
    />
    <text y="6" font-size="16" font-family="Georgia, serif" fill="#f0dc9f">{words}</text>
    <g transform="translate(34 27) rotate(-6)">
      <rect
        x="-62"
        y="-12"
        width="124"
        height="24"
        fill="#fbf6e8"
        stroke={@ink}
        stroke-width="2.5"
      />
      <text class="status-stamp" y="5.5" font-size="15" letter-spacing="1" fill={@ink}>
        if is_reinstated { "REINSTATED" } else { "DELETED" }
      </text>
    </g>
  </g>
}

pub view Chair() {
  <rect x="535" y="114" width="62" height="60" rx="12" fill="#3c4046"/>
}

pub view Desk(is_paid: Bool) {
  <g transform="translate(500 166)">
    <path d="M-4 74 H184 L200 58 H10 Z" opacity="0.16"/>
    <path d="M170 10 L186 -8 V54 L170 72 Z" fill="#6c4528"/>
    <path d="M-6 8 L12 -10 H192 L174 8 Z" fill="#c28f5a"/>
    <rect x="-6" y="8" width="180" height="7" fill="#96653a"/>
    <rect y="15" width="170" height="57" fill="#835632"/>
    <path d="M116 21 h46 v20 h-46 Z M116 46 h46 v20 h-46 Z" fill="#96653a"/>
    <path d="M133 31 h12 M133 56 h12" stroke="#e6cf8f" stroke-width="3" stroke-linecap="round"/>
    <rect x="128" y="-8" width="28" height="9" fill="#b8b09a"/>
    <rect x="114" y="-52" width="56" height="46" rx="6" fill="#ddd5bd"/>
    <rect x="120" y="-46" width="44" height="32" rx="4" fill="#18291f"/>
    <text
      x="142"
      y="-25"
      font-size="14"
      font-family="monospace"
      text-anchor="middle"
      fill="#7be495"
    >
      if is_paid { "£££" } else { "404" }
    </text>
    <path d="M8 3 l8 -9 h30 l-8 9 Z M9 -1 l8 -9 h30 l-8 9 Z" fill="#fbf6e8" stroke="#b3aa95"/>
    <path d="M92 -11 h11 v13 h-11 Z" fill="#b5332a"/>
    <path d="M103 -8 q7 3 0 7" fill="none" stroke="#b5332a" stroke-width="2"/>
  </g>
}

pub view FaxMachine(is_printing: Bool) {
  <g transform="translate(22 176)">
    <path d="M-2 84 H92 L122 52 H26 Z" opacity="0.16"/>
    <path d="M26 -10 V56 M112 -14 V56" stroke="#3c4046" stroke-width="5"/>
    <path d="M4 14 V82 M88 14 V82" stroke="#565b63" stroke-width="6"/>
    <path d="M-4 14 L22 -18 H120 L94 14 Z" fill="#9aa0a6"/>
    <rect x="-4" y="14" width="98" height="6" fill="#70767d"/>
    <g class.rattling={is_printing}>
      <path d="M86 -22 L108 -50 V-19 L86 9 Z" fill="#a89f87"/>
      <path d="M8 -22 L30 -50 H108 L86 -22 Z" fill="#efe8d4"/>
      <rect x="8" y="-22" width="78" height="31" fill="#d3cab1"/>
      <rect x="14" y="-16" width="30" height="11" fill="#8faa70"/>
      <path
        d="M51 -14 h28 M51 -7 h28 M51 0 h28"
        stroke="#6f6857"
        stroke-width="4"
        stroke-dasharray="7 3.5"
      />
      <circle cx="18" cy="2" r="3" fill={if is_printing { "#f0562e" } else { "#3f9a57" }}/>
      <path
        d="M22 -28 l2 -6 l12 -15 l4 2"
        fill="none"
        stroke="#4a463d"
        stroke-width="9"
        stroke-linecap="round"
        stroke-linejoin="round"
      />
      <path d="M79 -25 L97 -47" stroke="#2a2620" stroke-width="4"/>
    </g>
  </g>
}
