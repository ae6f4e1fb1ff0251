// The near end of the fax, where it can be read. The newest sheet is the one in the machine.
import ../game
import ../printer
import ./letters { Contents }
import ./speaker { Speaker }

pub view Roll() {
  // A lost day prints along with the reply that came before it.
  live newest = game.fax.sheets.find_last_where(sheet => sheet.letter is not :lost_day(_)) else 0

  <section id="machine" class="machine" class.printing={printer.is_busy} aria-label="Fax machine">
    <div class="casing">
      <span class="maker">"Telefaxomat 900"</span>
      <span class="display">
        if printer.is_busy { "RECEIVING" } else { "READY" }
      </span>
      <Speaker/>
      <span class="lamp"></span>
    </div>
    <div id="roll" class="roll" role="log" aria-label="Correspondence" tabindex="0">
      for index, sheet in reverse game.fax.sheets key index {
        <div id="sheet-{index}" class="sheet" class.newest={index >= @newest}>
          <div class="feed"><Contents sheet={sheet}/></div>
        </div>
      }
    </div>
  </section>
}
