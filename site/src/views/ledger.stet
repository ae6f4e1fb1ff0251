// The end of a career, whether it was won or lost.
import ../actions
import ../printer
import ../rules/career { Career, case_in }
import ../words/wording
import ./end_card { EndCard }

pub view Ledger(career: Career, on.new_career) {
  <EndCard
    card={:ledger}
    class="ledger"
    class.lost={career.is_lost()}
    aria-label="End of career"
    caption="Career {career.number} is over"
    heading={
      if career.is_lost() { "The staff have gone home." } else { "You exist, five times over." }
    }
  >
    <p class="outcome">
      if career.score() is some(score) {
        "Your score is " <b>{score}</b> ", for the {wording.biscuits(score)} left."
      } else {
        "The tin ran out before this case was won."
      }
    </p>
    <dl>
      for index, eaten in career.eaten key index {
        <div>
          <dt>"Case {case_in(career.number, index)}"</dt>
          <dd>"{wording.biscuits(eaten)} eaten"</dd>
        </div>
      }
    </dl>
    <div class="row">
      <button
        class="primary"
        disabled={printer.is_busy}
        on.click={actions.start_career(career.number)}
      >
        "Play career {career.number} again"
      </button>
      <button disabled={printer.is_busy} on.click={on.new_career()}>"New career"</button>
    </div>
  </EndCard>
}
