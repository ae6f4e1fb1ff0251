// The valid certificates, laid against the days ahead.
import ../game
import ../rules/calendar { weekday_of }
import ../words/wording

// The longest that a certificate can last is 8 days, and 3 more in extra ink.
const days_shown = 11

live today = game.branch.today

pub view Wallet() {
  <div class="wallet">
    <div class="days heading">
      for day in @today..@today + days_shown {
        <span class.lost={is_lost(day)}>{weekday_of(day).label.first_bytes(2)}<b>{day}</b></span>
      }
    </div>
    for serial, certificate in game.branch.certificates key serial {
      if not certificate.is_valid_on(@today) { continue }
      <div class="holding-row from-{certificate.issuer.name}">
        <p>
          <b>"{wording.number(serial)} {certificate.issuer.certificate}"</b>
          ", through day {certificate.last_day()}"
        </p>
        <div class="days bar" aria-hidden="true">
          for day in @today..@today + days_shown {
            <span class.valid={certificate.is_valid_on(day)} class.lost={is_lost(day)}></span>
          }
        </div>
        <p class="declared">
          {wording.declarations(certificate.answers)}
          if certificate.copied_to is some(reader) { " (copied to {reader.label})" }
        </p>
      </div>
    }
    if not game.branch.certificates.any(it => it.is_valid_on(@today)) {
      <p class="declared">
        "You hold no valid certificates. Any that you get will be laid out here."
      </p>
    }
    if game.branch.classification != :office {
      <p class="declared">
        "Hatched days are lost while you're {game.branch.classification.label}."
      </p>
    }
  </div>
}

fn is_lost(day: Int) -> Bool { game.branch.classification.loses(day) }
