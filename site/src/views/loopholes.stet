// The things that the branch could agree to be.
import icons { Icon }
import ../actions
import ../game
import ../printer
import ../rules/classifications { Classification }
import ../words/wording
import ./emblems

pub view Loopholes() {
  <div class="offers" tabindex="-1">
    <p>
      "The Bureau of Kinds will accept that the branch is any one of these. A change takes a day."
    </p>
    for offer in game.bureaucracy.offers() key offer.name { <Offer classification={offer}/> }
    <Offer classification={:office}/>
  </div>
}

view Offer(classification: Classification) {
  live is_current = game.branch.classification == classification

  <section class="offer offer-{classification.name}" class.current={@is_current}>
    <Icon name={emblems.of_classification(classification)}/>
    <div>
      <h2>{classification.label}</h2>
      for i, desk in game.bureaucracy.desks key i {
        for j, rule in desk.rules key j {
          if rule.exempts == classification {
            <p class="gain">{wording.loophole(desk, rule.demand)}</p>
          }
        }
      }
      for term in wording.price(classification) { <p class="price">{term}</p> }
      if classification == :office { <p>"No loopholes, and no duties."</p> }
      if @is_current {
        <p class="caption">"This is what you are"</p>
      } else {
        <button
          class="small"
          aria-disabled={printer.is_busy}
          on.click={actions.make_move(:reclassify(classification))}
        >
          "Become {classification.label}"
        </button>
      }
    </div>
  </section>
}
