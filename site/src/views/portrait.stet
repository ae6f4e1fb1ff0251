// The clerks' staff photographs. A clerk smiles only for a friend.
import ../rules/departments { Department }

type Hair = bun | bald | bob | parted | cropped

data Looks {
  skin: Literal,
  hair_colour: Literal,
  hair: Hair,
  has_glasses: Bool = false,
  has_moustache: Bool = false,
}

table looks_of(department: Department) -> Looks {
  :payroll    => Looks { skin: "#8a5638", hair_colour: "#8d8a88", hair: :bun, has_glasses: true }
  :registry   => Looks { skin: "#f0d3bb", hair_colour: "#9a948c", hair: :bald, has_glasses: true }
  :fire       => Looks { skin: "#f3c7a5", hair_colour: "#b9481c", hair: :bob }
  :census     => Looks { skin: "#e8c094", hair_colour: "#211d20", hair: :parted, has_glasses: true }
  :maps       => Looks { skin: "#f6d6bd", hair_colour: "#d9b55a", hair: :bun }
  :drains     => Looks { skin: "#eab398", hair_colour: "#5b3c25", hair: :bald, has_moustache: true }
  :archives   => Looks { skin: "#c9946a", hair_colour: "#e3e0da", hair: :parted, has_moustache: true }
  :stationery => Looks { skin: "#dba982", hair_colour: "#6d5f8c", hair: :bob, has_glasses: true }
  :legal      => Looks { skin: "#6f442c", hair_colour: "#1c1717", hair: :cropped }
  :morale     => Looks { skin: "#efdcd0", hair_colour: "#17141c", hair: :bob }
}

table hair_outline(hair: Hair) -> Str {
  :bun     => "M16 32 Q13 13 26 12 A7 7 0 1 1 34 12 Q47 13 44 32 Q40 21 30 18 Q20 21 16 32"
  :bald    => "M16 36 Q12 26 19 20 L19 32 Z M44 36 Q48 26 41 20 L41 32 Z"
  :bob     => "M11 46 Q8 11 30 11 Q52 11 49 46 L42 46 L42 25 L18 25 L18 46 Z"
  :parted  => "M16 32 Q12 11 31 11 Q48 12 44 32 L41 22 Q30 25 23 19 L19 23 Z"
  :cropped => "M16 30 Q14 12 30 12 Q46 12 44 30 L41 21 L19 21 Z"
}

pub view Portrait(department: Department, is_smiling: Bool) {
  live looks = looks_of(department)

  <svg viewBox="0 0 60 70" width="60" height="70" aria-hidden="true">
    <rect width="60" height="70" fill={if is_smiling { "#fbd5d2" } else { "#cfd3cf" }}/>
    <path d="M4 70 Q5 52 30 50 Q55 52 56 70" fill="currentColor"/>
    <path d="M22 51 L30 63 L38 51 Z" fill="#fff"/>
    <rect x="25" y="42" width="10" height="12" rx="5" fill={@looks.skin}/>
    <ellipse cx="30" cy="32" rx="14" ry="17" fill={@looks.skin}/>
    <path d={hair_outline(@looks.hair)} fill={@looks.hair_colour}/>
    <circle cx="24" cy="32" r="1.5" fill="#221c1c"/>
    <circle cx="36" cy="32" r="1.5" fill="#221c1c"/>
    <g fill="none" stroke="#221c1c" stroke-width="1.2" stroke-linecap="round">
      if is_smiling {
        <path d="M24 41 Q30 47 36 41 M21 28 Q24 26 27 28 M33 28 Q36 26 39 28"/>
      } else {
        <path d="M26 43 Q30 41 34 43 M21 27 L27 29 M39 27 L33 29"/>
      }
      if @looks.has_glasses {
        <path d="M19 30 h9 v5 h-9 Z M32 30 h9 v5 h-9 Z M28 31 h4" stroke-width="0.9"/>
      }
    </g>
    if @looks.has_moustache {
      <path d="M22 41 Q30 33 38 41 Q30 39 22 41" fill={@looks.hair_colour}/>
    }
  </svg>
}
