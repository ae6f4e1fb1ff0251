import ./shell { Shell, Tiles }

pub view Office() {
  <Shell wall="#c9cdb4" skirting="#8b8f78" floor="#5f7680"/>
  <Tiles/>
  <rect x="-20" y="140" width="840" height="59" fill="#b2b99c"/>
  <rect x="346" y="36" width="146" height="112" fill="#bcd6df" stroke="#f4f1e4" stroke-width="7"/>
  <path d="M350 144 V116 h24 v-14 h22 v24 h18 V94 h8 v32 h26 v-16 h40 V144 Z" fill="#8ea6b1"/>
  <path
    d="M350 44 h138 M350 53 h138 M350 62 h138 M350 71 l138 9"
    stroke="#f4f1e4"
    stroke-width="6"
  />
  <circle cx="640" cy="50" r="22" fill="#fbf6e8" stroke="#3c4046" stroke-width="4"/>
  <path
    d="M640 50 l-4 -15 M640 50 l6 9"
    stroke="#26222e"
    stroke-width="2.5"
    stroke-linecap="round"
  />
  <FilingCabinet/>
  <g transform="translate(748 104)">
    <path
      d="M0 -18 Q-34 -30 -30 -56 Q-6 -50 0 -18 Q-12 -56 4 -76 Q18 -50 0 -18 Q10 -52 34 -52 Q32 -26 0 -18"
      fill="#3f7a4a"
    />
    <path d="M-14 -20 H14 L10 2 H-10 Z" fill="#b9622f"/>
  </g>
}

view FilingCabinet() {
  <path d="M772 112 l14 -14 V218 l-14 16 Z" fill="#666d72"/>
  <path d="M714 112 l14 -14 h58 l-14 14 Z" fill="#b4babd"/>
  <rect x="714" y="112" width="58" height="122" fill="#8f979b"/>
  for y in 117..230 by 39 {
    <rect x="719" y={y} width="48" height="34" fill="#a2aaad"/>
    <rect x="734" y={y + 12} width="18" height="5" fill="#4d5357"/>
  }
}
