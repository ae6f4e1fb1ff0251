// Maureen and Clive. Each is drawn from the middle of the head.
import ../rules/classifications { Classification }

pub table Mood | mouth: Literal {
  calm         | "M-4 12 h8"
  paid         | "M-7 10 Q0 20 7 10 Z"
  worried      | "M-7 15 Q0 6 7 15 Z"
}

pub view Maureen(classification: Classification, mood: Mood) {
  live cardigan: Literal = match classification {
    :office | :museum => "#b8506b"
    :ship => "#1d2f55"
    :monastery => "#26232a"
    :wetland => "#66783a"
  }

  <g class="staff" transform="translate(566 104)">
    <path d="M-29 64 Q-30 22 0 20 Q30 22 29 64 Z" fill={@cardigan}/>
    <path d="M-8 21 L0 38 L8 21 Z" fill="#fbf6e8"/>
    <path d="M-21 8 Q-30 -4 -20 -14 Q-16 -28 0 -25 Q16 -28 20 -14 Q30 -4 21 8 Z" fill="#c9c5cf"/>
    if classification == :monastery {
      <path d="M-27 34 Q-30 -29 0 -29 Q30 -29 27 34 Z" fill="#26232a"/> <ellipse
        rx="20"
        ry="24"
        fill="#fff"
      />
    }
    <Face skin="#c98f66" mood={mood}/>
    <path
      d="M-13 -5 h11 v8 h-11 Z M2 -5 h11 v8 h-11 Z"
      fill="none"
      stroke="#8c2f4d"
      stroke-width="1.8"
    />
    match classification {
      :ship => {
        <path d="M-20 -14 L-25 -28 Q0 -40 25 -28 L20 -14 Z" fill="#fff"/>
        <path d="M-21 -16 H21 V-12 Q0 -4 -21 -12 Z" fill="#141b2c"/>
        <path
          d="M0 -29 v9 M-5 -23 q5 6 10 0 M-28 34 l10 -7 M28 34 l-10 -7"
          fill="none"
          stroke="#e2b33c"
          stroke-width="3"
        />
      }
      :wetland => <path d="M-28 -9 L-16 -17 L-13 -31 H13 L16 -17 L28 -9 Z" fill="#e3b92f"/>
      :office | :museum | :monastery => {}
    }
    if mood == :worried { <Worry sleeves={@cardigan}/> }
  </g>
}

// Raised eyebrows, hands to her cheeks, and a cold sweat.
view Worry(sleeves: Literal) {
  <g class="worry" stroke-linecap="round">
    <path d="M-13 -8 l9 -5 M13 -8 l-9 -5" stroke="#221c1c" stroke-width="2.2"/>
    <path d="M-31 50 L-19 18 M31 50 L19 18" stroke="#0004" stroke-width="13"/>
    <path d="M-31 50 L-19 18 M31 50 L19 18" stroke={sleeves} stroke-width="11"/>
    <path d="M-18 16 v-8 M18 16 v-8" stroke="#b97d54" stroke-width="9"/>
    <path
      d="M-36 -24 q8 13 0 15 q-8 -2 0 -15 M37 -32 q8 13 0 15 q-8 -2 0 -15"
      fill="#8fd0f0"
      stroke="#2a73a8"
    />
  </g>
}

pub view Clive(classification: Classification, is_paid: Bool) {
  live is_monk = classification == :monastery
  live shirt: Literal = if @is_monk { "#6b4a2f" } else { "#eef0ee" }

  <g class="staff" transform="translate(286 98)">
    <ellipse cy="134" rx="30" ry="6" opacity="0.18"/>
    <path d="M-17 74 H17 L15 130 H3 L0 92 L-3 130 H-15 Z" fill="#4a4f5c"/>
    <path d="M-20 131 h15 M5 131 h15" stroke="#2a2320" stroke-width="7" stroke-linecap="round"/>
    <path d="M-20 78 Q-26 22 0 20 Q26 22 20 78 Z" fill={@shirt}/>
    match classification {
      :ship => <path
        d="M-18 34 h36 M-21 46 h42 M-21 58 h42 M-21 70 h42"
        stroke="#27469c"
        stroke-width="5"
      />
      :monastery => {
        <path d="M-20 70 L-25 128 H25 L20 70 Z M-22 22 Q0 44 22 22 Q0 8 -22 22" fill="#5b3d25"/>
        <path d="M-20 72 H20 M6 72 l3 30" stroke="#e6cf8f" stroke-width="3"/>
      }
      :wetland => <path
        d="M-19 48 H19 L20 80 L17 130 H2 L0 96 L-2 130 H-17 L-20 80 Z M-14 26 h5 v24 h-5 Z M9 26 h5 v24 h-5 Z"
        fill="#3f5a2e"
      />
      :office | :museum => <path
        d="M0 22 l5 6 l-2 4 l4 28 l-7 7 l-7 -7 l4 -28 l-2 -4 Z"
        fill="#c98a1b"
      />
    }
    <path
      d="M-18 30 Q-29 52 -25 74 M18 30 Q32 58 16 56"
      fill="none"
      stroke={@shirt}
      stroke-width="10"
      stroke-linecap="round"
    />
    <circle cx="-25" cy="79" r="5" fill="#f0c8a8"/>
    <rect x="5" y="44" width="12" height="14" rx="2" fill="#0c6f78"/>
    <circle cx="16" cy="55" r="5" fill="#f0c8a8"/>
    <Face skin="#f0c8a8" mood={if is_paid { :paid } else { :calm }}/>
    <path
      d="M-17 -2 Q-20 -23 0 -22 Q20 -23 17 -2 Q14 -12 6 -13 Q-8 -8 -14 -11 Z M-8 9 Q0 2 8 9 Z"
      fill="#7a4a26"
    />
    match classification {
      :ship => <path d="M-17 -13 L-21 -26 Q0 -34 21 -26 L17 -13 Z" fill="#fff"/>
      :monastery => <ellipse cy="-19" rx="11" ry="5" fill="#f0c8a8"/>
      :wetland => {
        <path d="M-10 -26 a5 7 0 0 1 10 0 a5 7 0 0 1 10 0 Z" fill="#bfe3e6"/>
        <path
          d="M-20 -27 H20 Q16 -14 0 -15 Q-16 -14 -20 -27"
          fill="#b58d45"
          stroke="#7a5a24"
          stroke-dasharray="5 2"
          stroke-width="2"
        />
      }
      :office | :museum => {}
    }
  </g>
}

view Face(skin: Literal, mood: Mood) {
  <ellipse rx="16" ry="20" fill={skin}/>
  <g class="eyes" fill="#221c1c">
    <circle cx="-7" cy="-1" r="1.9"/><circle cx="7" cy="-1" r="1.9"/>
  </g>
  <path d={mood.mouth} fill="#fff" stroke="#6b3a2c" stroke-width="1.8" stroke-linecap="round"/>
}
