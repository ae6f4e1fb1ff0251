// The whole fax, lying on the floor. Each new sheet pushes the older ones further from the machine.
import ../game
import ../printer
import ../rules/correspondence { Letter }
import ../views/ink
import ./curl { Strip }

const strips_in_sheet = 14

// Blank paper ahead of the first letter, so that a new game already has a curl on the floor.
const blank_leader = 36

live total = game.fax.sheets.size * strips_in_sheet

// How many strips have come out so far, which trails the total while a sheet is printing.
var printed = 0

task feed {
  restart on @total

  while printer.is_busy and @printed < @total {
    @printed += 1
    await sleep(45ms)
  }

  @printed = @total
}

pub view Paper() {
  live on_floor = curl.strips[..min(@printed + blank_leader, curl.strips.size)]

  <path d={@on_floor.map(strip => "M{strip.shadow}Z").join("")} opacity="0.22"/>
  for at, strip in @on_floor key at {
    <polygon
      class="strip"
      points={strip.paper}
      fill="hsl(44 42% {strip.lightness}%)"
      stroke="hsl(44 42% {strip.lightness}%)"
    />
    <path class="edges" d={strip.edges}/>
    if strip.is_face_up and at < @printed { <Print strip={strip} from_end={@printed - 1 - at}/> }
  }
}

view Print(strip: Strip, from_end: Int) {
  sheet = game.fax.sheets.get(from_end / strips_in_sheet) else return

  match mark(sheet.letter, from_end % strips_in_sheet) {
    :blank => {}
    :words => <polyline
      class="words"
      points={strip.rule}
      stroke-dasharray="{4 + from_end * 7 % 9} 2"
    />
    :smudge => <polygon class="block" points={strip.printed_area} color="#26222e"/>
    :red_stamp => <polygon class="block red-stamp" points={strip.printed_area} color="#c8372c"/>
    :handwriting => <polyline
      class="words biro"
      points={strip.rule}
      stroke-dasharray="{9 + from_end * 5 % 7} 2"
    />
    :seal(serial) => <Seal strip={strip} serial={serial}/>
  }
}

view Seal(strip: Strip, serial: Int) {
  certificate = game.branch.certificates.get(serial) else return

  <g
    class="seal from-{certificate.issuer.name}"
    opacity={ink.strength(certificate, game.branch.today)}
  >
    <polygon class="block" points={strip.printed_area}/>
    <polyline class="words white" points={strip.rule} stroke-dasharray="5 3"/>
  </g>
}

type Mark = blank | words | smudge | red_stamp | handwriting | seal(serial: Int)

// What one line of a letter looks like from across the room.
fn mark(letter: Letter, line: Int) -> Mark {
  if line < 1 or line > strips_in_sheet - 3 { return :blank }
  match letter {
    :certificate(serial) => :seal(serial)
    :rejection(_, _) => if line is 8..=9 { :red_stamp } else { :words }
    :smudge => :smudge
    :page_two(_, _) => if line < 6 { :smudge } else { :words }
    :friendship(_, _) => :handwriting
    :deletion | :reclassification(_) => :words
    :silence | :lost_day(_) => if line == 6 { :words } else { :blank }
  }
}
