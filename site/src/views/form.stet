// One department's application form.
import icons { Icon }
import ../actions
import ../game
import ../printer
import ../rules/answers { Answer, Topic }
import ../rules/branch { Form }
import ../rules/bureaucracy { Desk, Rule }
import ../rules/departments { Department }
import ../rules/moves { copy_recipient, days_granted }
import ../rules/opinion
import ../words/wording
import ./emblems

pub view Application(desk: Desk) {
  live department = desk.department

  // Maureen reads the very form that's faxed.
  live form = game.form(desk)

  <form
    class="from-{@department.name}"
    aria-label="Application form"
    on.submit={actions.make_move(:send(@form))}
  >
    <header>
      <Icon name={emblems.of_department(@department)}/>
      <div>
        <h2>{@department.title}</h2>
        <p class="terms">{terms(desk)}</p>
      </div>
    </header>
    <h3 class="caption">"Page one: what you declare"</h3>
    for topic in desk.questions { <Question desk={desk} topic={topic}/> }
    <h3 class="caption">"Page two: what you enclose"</h3>
    for i, rule in desk.rules key i {
      if rule.demand is :approval(issuer) { <Enclosure desk={desk} rule={rule} issuer={issuer}/> }
    }
    <CarbonCopies reader={@department}/>
    <Opinion desk={desk} form={@form}/>
    <button class="primary" aria-disabled={printer.is_busy}>"Fax it to {@department.label}"</button>
  </form>
}

fn terms(desk: Desk) -> Text {
  if desk.department == :payroll { return "Issues the Payslip, which reinstates your branch." }
  validity = wording.days(days_granted(desk, game.branch))
  copies = copy_recipient(desk, game.branch).map(it => ", with a carbon copy to {it.label}") else ""
  "Issues the {desk.department.certificate}, valid for {validity}{copies}."
}

view Question(desk: Desk, topic: Topic) {
  live chosen = game.answer(desk.department, topic)
  live classification = game.branch.classification

  <fieldset>
    <legend>{topic.label}</legend>
    <div class="boxes">
      for answer in topic.answers() {
        <label>
          <Tickbox
            name="answer-{topic.name}"
            is_ticked={answer == @chosen}
            on.choose={actions.declare(desk.department, answer)}
          />
          <span>{answer.label}</span>
        </label>
      }
    </div>
    if @classification.oath is some(oath) and oath.topic == topic {
      <p class="pencil">"As {@classification.label}, we must say “{oath.label}”."</p>
    }
    for note in game.notes key note.answer.name + note.department.name {
      if note.department == desk.department and note.answer.topic == topic {
        is_waived = not game.branch.demands_at(desk).has(:answer(note.answer))
        <p class="pencil">
          "They insist on “{note.answer.label}”"
          if is_waived { ", but that's waived for us." } else { "." }
        </p>
      }
    }
  </fieldset>
}

view Enclosure(desk: Desk, rule: Rule, issuer: Department) {
  live valid = game.branch.valid_from(issuer)
  live chosen = game.enclosure(desk, issuer)
  live is_excused = game.branch.is_excused(desk, rule)

  <fieldset class="enclosure from-{issuer.name}">
    <legend class.struck={@is_excused}>"{issuer.certificate}, from {issuer.label}"</legend>
    if @is_excused {
      <p class="pencil waived">"Waived for us."</p>
    } else if @valid.is_empty() {
      <p class="pencil lacking">"We have no valid one. {ways_round(desk, rule)}"</p>
    }
    for serial in @valid {
      certificate = game.branch.certificates.get(serial) else continue
      <label class="slip">
        <Tickbox
          name="enclosure-{issuer.name}"
          aria-label="Enclose {wording.number(serial)}"
          aria-describedby="slip-{serial}"
          is_ticked={@chosen == serial}
          on.choose={actions.enclose(desk.department, issuer, serial)}
        />
        <span id="slip-{serial}">
          <b>"{wording.number(serial)}, through day {certificate.last_day()}. "</b>
          {wording.declarations(certificate.answers)}
        </span>
      </label>
    }
    if not @valid.is_empty() {
      <label class="nothing">
        <Tickbox
          name="enclosure-{issuer.name}"
          aria-label="Enclose nothing from {issuer.label}"
          is_ticked={@chosen is none}
          on.choose={actions.enclose(desk.department, issuer, none)}
        />
        "Enclose nothing"
      </label>
    }
  </fieldset>
}

// A click on the box that's ticked already is a choice too, though the browser reports no change.
view Tickbox(is_ticked: Bool, on.choose, ...input) {
  <input
    type="radio"
    checked={is_ticked}
    on.change={on.choose()}
    on.click={if is_ticked { on.choose() }}
    ...
  />
}

fn ways_round(desk: Desk, rule: Rule) -> Text {
  if rule.exempts is some(classification) { return "It's waived for {classification.label}." }
  if desk.can_waive(rule) { "It's waived for a friend." } else { "" }
}

view CarbonCopies(reader: Department) {
  live copies = game.branch.certificates.filter(
    it => it.copied_to == reader and it.is_valid_on(game.branch.today)
  )

  if not @copies.is_empty() {
    <h3 class="caption">"Already on their desk"</h3>
    for certificate in @copies key certificate.issued_on {
      <p class="carbon-copy">
        <b>"Carbon copy from {certificate.issuer.label}, through day {certificate.last_day()}. "</b>
        {wording.declarations(certificate.answers)}
      </p>
    }
  }
}

view Opinion(desk: Desk, form: Form) {
  live mistakes = opinion.mistakes(desk, game.branch, form, game.notes)

  <div class="opinion" class.bounces={not @mistakes.is_empty()} role="status">
    <p class="caption">"Maureen's opinion"</p>
    if @mistakes.is_empty() {
      <p>"I can't see anything wrong with it."</p>
    } else {
      <p>"This will bounce. They'll say:"</p>
      <ul>
        for i, mistake in @mistakes key i {
          <li>{wording.objection(mistake, game.branch.certificates, game.branch.today)}</li>
        }
      </ul>
    }
  </div>
}
