// The fax machine's handshake. It's silent until the player turns it on.
import browser
import icons { Icon }
import ../printer

// A pitch in hertz, and how many seconds it lasts.
const handshake: List<(F64, F64)> = [
  (1100.0, 0.1), (2100.0, 0.16), (1650.0, 0.04), (1850.0, 0.04), (1650.0, 0.04), (1850.0, 0.04),
  (140.0, 0.07), (190.0, 0.07), (140.0, 0.07), (190.0, 0.07),
]

var is_on = false

// A browser allows sound only after a click, so this is made when the speaker is turned on.
var audio: AudioContext? = none

fn toggle() {
  @is_on = not @is_on
  if @audio is none and window.supports("AudioContext") { @audio = AudioContext() }
}

task screech {
  run while @is_on and printer.is_busy

  context = @audio else return
  tone = OscillatorNode(context, type: :square)
  volume = GainNode(context, gain: 0.02)
  var at = context.current_time
  tone.connect(volume)
  volume.connect(context.destination)
  tone.start(at)
  for (pitch, seconds) in handshake {
    tone.frequency.set_value_at_time(pitch, at)
    at += seconds
  }

  tone.stop(at)
}

pub view Speaker() {
  <button class="ghost icon small" aria-label="Sound" aria-pressed={@is_on} on.click={toggle()}>
    <Icon name={if @is_on { icons.volume_2 } else { icons.volume_x }}/>
  </button>
}
