import ../actions
import ../game
import ../printer
import ../rules/career { ration }
import ../words/gossip
import ../words/wording
import ./end_card { EndCard }

pub view Ending(pay_day: Int, on.new_case) {
  live declared = game.branch.certificates.flat_map(certificate => certificate.answers)
  live untruths = Set.of(@declared.filter(answer => answer != answer.topic.truth())).size

  <EndCard
    card={:ending}
    class="ending"
    aria-label="Reinstatement"
    caption="Head Office regrets to confirm"
    heading="You exist."
  >
    <p class="verdict">
      "Branch 114 was reinstated on day {pay_day}, as {game.branch.classification.label}."
    </p>
    <p class="seal" aria-hidden="true">"Paid"</p>
    <dl>
      <div><dt>"Days taken"</dt><dd>{pay_day}</dd></div>
      <div><dt>"Days in the official procedure"</dt><dd>{game.par}</dd></div>
      <div><dt>"Rejections"</dt><dd>{game.fax.rejection_count()}</dd></div>
      <div><dt>"Untruths on record"</dt><dd>{@untruths}</dd></div>
      <div><dt>"Requests for page two"</dt><dd>{game.fax.page_two_count()}</dd></div>
    </dl>
    <p class="appraisal">{gossip.appraisal(pay_day, game.par)}</p>
    if game.career is some(career) {
      <p class="leftovers">"{wording.biscuits(career.tin())} left in the tin."</p>
      if not game.is_career_over {
        <button class="primary" disabled={printer.is_busy} on.click={actions.go_on()}>
          "Next case, with {ration} more biscuits"
        </button>
      }
    } else {
      <div class="row">
        <button class="primary" disabled={printer.is_busy} on.click={on.new_case()}>
          "Get deleted again"
        </button>
        <button disabled={printer.is_busy} on.click={actions.try_again()}>"Retry this case"</button>
      </div>
    }
  </EndCard>
}
