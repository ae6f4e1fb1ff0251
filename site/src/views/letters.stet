// What's printed on each kind of sheet.
import icons { Icon }
import ../game
import ../rules/branch { Form }
import ../rules/classifications { Classification }
import ../rules/correspondence { Sheet }
import ../rules/departments { Department }
import ../rules/moves { Move }
import ../rules/review { Objection }
import ../words/gossip
import ../words/wording
import ./emblems
import ./ink

pub view Contents(sheet: Sheet) {
  live day = sheet.day

  match sheet.letter {
    :deletion => <Deletion/>
    :smudge => <Smudge/>
    :certificate(serial) => <Certificate serial={serial}/>
    :rejection(form, objections) => <Rejection day={@day} form={form} objections={objections}/>
    :friendship(friend, jilted) => <Friendship day={@day} friend={friend} jilted={jilted}/>
    :reclassification(it) => <Decree day={@day} classification={it}/>
    :silence => <p class="quiet">"Day {@day}. Nothing sent, and nothing received."</p>
    :lost_day(it) => <p class="quiet">"Day {@day} is lost. {gossip.duty(it)}"</p>
    :page_two(lines, days) => <PageTwo day={@day} lines={lines} days={days}/>
  }
}

view Letter(day: Int, sender: Str, children: view(), ...article) {
  <article ...>
    <p class="banner"><span>"Day {day}"</span><span>{sender}</span></p>
    children()
  </article>
}

view Deletion() {
  <Letter day={1} sender="Head Office">
    <h3>"Notice of deletion"</h3>
    <p>"To whom it formerly concerned,"</p>
    <p>"Your branch does not appear in our records, and has therefore stopped being paid."</p>
    <p>
      "If you believe that you exist, obtain a " <b>"Payslip"</b> " from " <b>"Payroll"</b>
      ". You may send one fax a day. The simple procedure is set out in full on page two."
    </p>
    <p class="footnote">"Page 1 of 2"</p>
    <p class="handwritten">
      "Pick a department on the pinboard to see its form. Follow the string until you find a loophole. — Maureen"
    </p>
  </Letter>
}

view Smudge() {
  <Letter day={1} sender="Head Office">
    <div class="smudge tall" role="img" aria-label="A black smudge"></div>
    <p class="footnote">"Page 2 of 2"</p>
  </Letter>
}

view Certificate(serial: Int) {
  certificate = game.branch.certificates.get(serial) else return
  issuer = certificate.issuer
  days_left = certificate.days_left(game.branch.today)

  <Letter class="from-{issuer.name}" day={certificate.issued_on} sender={issuer.title}>
    <div class="certificate" style.opacity={ink.strength(certificate, game.branch.today)}>
      <Icon name={emblems.of_department(issuer)}/>
      <p class="caption">"Certificate {wording.number(serial)}"</p>
      <h3>{issuer.certificate}</h3>
      for answer in certificate.answers { <p>{wording.declaration(answer)}</p> }
      <p class="term">
        "Valid for {wording.days(certificate.days)}, through day {certificate.last_day()}"
      </p>
      if certificate.copied_to is some(reader) {
        <p class="term">"Carbon copy to {reader.label}"</p>
      }
    </div>
    <p class="remaining" class.gone={days_left == 0}>
      if days_left == 0 { "Faded, and useless" } else { "{wording.days(days_left)} left" }
    </p>
  </Letter>
}

view Rejection(day: Int, form: Form, objections: [Objection]) {
  <Letter day={day} sender={form.department.title}>
    <h3 class="stamp">"Rejected"</h3>
    <p class="footnote">"You declared {wording.declarations(form.answers)}"</p>
    <ul class="objections">
      for i, objection in objections key i {
        <li>{wording.objection(objection, game.branch.certificates, day)}</li>
      }
    </ul>
    if objections.any(it => it is :unmet(:approval(_))) { <p>"Kindly resend page two."</p> }
    <p>"{gossip.closing(form.department)} " <i>"— {form.department.clerk}"</i></p>
  </Letter>
}

view Friendship(day: Int, friend: Department, jilted: Department?) {
  desk = game.bureaucracy.desk(friend) else return

  <Letter day={day} sender="{friend.clerk}, personal">
    <p class="footnote">"You faxed {gossip.gift(friend)}."</p>
    <div class="handwritten">
      <p>"{gossip.thanks(friend)} For you, I will {wording.favour(desk)}."</p>
      for answer in desk.insists_on() {
        <p>"Between us, our rule is that {answer.topic.label} must be “{answer.label}”."</p>
      }
    </div>
    if jilted is some(other) {
      <p class="footnote">"{other.clerk} has heard, and is no longer your friend."</p>
    }
  </Letter>
}

view Decree(day: Int, classification: Classification) {
  <Letter day={day} sender="Bureau of Kinds">
    <h3 class="stamp blue">"Reclassified"</h3>
    <p>{gossip.decree(classification)}</p>
    for term in wording.price(classification) { <p>{term}</p> }
  </Letter>
}

view PageTwo(day: Int, lines: [Move], days: Int) {
  <Letter day={day} sender="Head Office">
    <h3>"The simple procedure"</h3>
    <ol class="procedure">
      for i, line in lines key i { <li>{wording.instruction(line)}</li> }
    </ol>
    <div class="smudge" role="img" aria-label="The rest is a black smudge"></div>
    if game.career is not none {
      <p class="appetite">"From here, the whole route would eat {wording.biscuits(days)}."</p>
    }
    <p class="footnote">"Page 2 of 2, resent"</p>
  </Letter>
}
