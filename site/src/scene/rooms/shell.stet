// A bare room. It's drawn past the picture's edges so that it can sway.

pub view Shell(wall: Literal, skirting: Literal, floor: Literal) {
  <rect x="-20" y="-20" width="840" height="230" fill={wall}/>
  <rect x="-20" y="210" width="840" height="240" fill={floor}/>
  <rect x="-20" y="199" width="840" height="12" fill={skirting}/>
}

pub view Boards(gap: Int) {
  for x in 0..1040 by gap { <path d="M{x} 211 l-180 240" stroke="#000" opacity="0.12"/> }
}

pub view Tiles() {
  <Boards gap={80}/>
  for y in 250..440 by 44 { <path d="M-20 {y} H820" stroke="#000" opacity="0.12"/> }
}
