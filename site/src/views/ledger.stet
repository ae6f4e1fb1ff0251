// The end of a career, whether it was won or lost.
import browser
import ../actions
import ../game
import ../printer
import ../rules/career { Career, case_in }
import ../words/wording

// After a reload the browser scrolls back to where the player was, which would hide the end.
task choose_place_after_reload {
  restart on game.is_career_over

  window.history.scroll_restoration = if game.is_career_over { :manual } else { :auto }
}

pub view Ledger(career: Career, on.new_career) {
  // In a window that's too short for all of it, the heading is what has to be seen.
  task come_into_view {
    Window.scroll_into_view("ledger")
    Window.scroll_into_view("ledger-heading")
  }

  <section id="ledger" class="ledger" class.lost={career.is_lost()} aria-label="End of career">
    <p class="caption">"Career {career.number} is over"</p>
    <h2 id="ledger-heading" tabindex="-1" autofocus>
      if career.is_lost() { "The staff have gone home." } else { "You exist, five times over." }
    </h2>
    <p class="outcome">
      if career.score() is some(score) {
        "Your score is " <b>{score}</b> ", for the {wording.biscuits(score)} left."
      } else {
        "The tin ran out before this case was won."
      }
    </p>
    <dl>
      for index, eaten in career.eaten key index {
        <div>
          <dt>"Case {case_in(career.number, index)}"</dt>
          <dd>"{wording.biscuits(eaten)} eaten"</dd>
        </div>
      }
    </dl>
    // These appear where the Fax button was, so they mustn't take the rest of a double click.
    <div class="row">
      <button
        class="primary"
        disabled={printer.is_busy}
        on.click={actions.start_career(career.number)}
      >
        "Play career {career.number} again"
      </button>
      <button disabled={printer.is_busy} on.click={on.new_career()}>"New career"</button>
    </div>
  </section>
}
