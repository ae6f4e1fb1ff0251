// Checks everything that fades against the date on the page, from a game's first day to its last.
import test_tabs { BrowserTab, css, open_tab }
import ./helpers { card, case_save, date, days_on_fax, ink_on_fax, ink_on_floor, load }
import ./rules/advice { page_two }
import ./rules/certificate { Certificate }
import ./rules/correspondence { Correspondence, Step }
import ./rules/generator { CaseNumber, case_for }
import ./rules/moves { Move, replay }

// Starting late moves the win to another day of the week.
type Delay = Int where 0 <= it <= 4

fn day_shown(tab: BrowserTab) -> Int {
  date(tab).replace("Day ", "").cut(',').0.to_int() else panic("no date")
}

// Counts the certificate's stated days that haven't passed.
fn days_to_come(certificate: Certificate, today: Int) -> Int {
  List.filled_by(certificate.days, i => certificate.issued_on + 1 + i).count(day => day >= today)
}

fn label(days: Int, if_faded: Str) -> Text {
  match days {
    0 => if_faded
    1 => "1 day left"
    else => "{days} days left"
  }
}

// Ink goes evenly from full toward half, and then all but vanishes. This is worked out here, and
// not by ink.stet, so that a slip there shows.
fn is_inked_as(shown: F64, certificate: Certificate, today: Int) -> Bool {
  days_used = certificate.days - days_to_come(certificate, today)
  due = if days_used == certificate.days {
    0.13
  } else {
    1.0 - F64(days_used) / F64(2 * certificate.days)
  }

  (shown - due).abs() < 0.00001
}

fn check_certificates(tab: BrowserTab, certificates: [Certificate]) {
  today = day_shown(tab)
  expect days_on_fax(tab)
    == certificates.map(it => label(days_to_come(it, today), "Faded, and useless"))
  expect tab.count(css(".remaining.gone")) == certificates.count(it => days_to_come(it, today) == 0)
  for issuer in Set.of(certificates.map(it => it.issuer)) {
    held = certificates.filter(it => it.issuer == issuer)
    most_days = held.map(it => days_to_come(it, today)).max() else panic("one is held")
    newest = held[held.size - 1]
    expect card(tab, issuer) == label(most_days, "faded")
    expect is_inked_as(ink_on_fax(tab, issuer), newest, today)

    // The paper may be face down where the newest is, and show an older one or none.
    if ink_on_floor(tab, issuer) is some(shown) {
      expect held.any(it => is_inked_as(shown, it, today))
    }
  }
}

test "days left and ink count from the date shown" (number: CaseNumber, delay: Delay)
    with test_tabs {
  set_time_limit(120s)
  case = case_for(number)
  waits = List.filled(delay, Move.wait)
  moves = waits + page_two(case, Correspondence(case.bureaucracy, waits.map(it => Step.move(it))))
  tab = open_tab("/")
  for made in delay..=moves.size {
    load(tab, case_save(number, moves[..made]))
    check_certificates(tab, replay(case.bureaucracy, moves[..made]).certificates)
  }

  expect tab.is_visible("You exist.")
}
