import ../rules/branch { Branch }
import ../rules/bureaucracy { Bureaucracy, Favour }
import ../rules/moves { play }

const certificates: List<Certificate> = [
  Certificate { issuer: :maps, issued_on: 1, days: 2 },
  Certificate { issuer: :census, issued_on: 2, days: 9 },
  Certificate { issuer: :maps, issued_on: 6, days: 2 },
]

test "a missing certificate is said to have run out only if it had by then" {
  missing = Objection.unmet(:approval(:maps))
  plain = "No valid Grant of Position from Maps was enclosed."
  expect objection(missing, certificates, 1) == plain
  expect objection(missing, certificates, 3) == plain
  expect objection(missing, certificates, 4) == "{plain} Yours was valid only through day 3."
  expect objection(missing, certificates, 8) == plain
  expect objection(missing, certificates, 9) == "{plain} Yours was valid only through day 8."
}

test "a contradiction names both answers, and where each was read" {
  clash = Objection.contradiction(
    Statement { answer: :three, source: :enclosure(2) },
    Statement { answer: :migratory, source: :carbon_copy(1) },
  )
  expect objection(clash, certificates, 7)
    == "Staff is “Three” on the enclosed Grant of Position of day 6, "
      + "but “Migratory” on our carbon copy of your Return of Heads of day 2."
}

// A friend can't alter a certificate that's already out, so no favour may sound as if it would.
test "a favour that changes a certificate's terms says that it's for new ones" (offered: Favour) {
  desk = Desk { department: :census, copies_to: :fire, favour: offered }
  bureaucracy = Bureaucracy { desks: [desk] }
  form = Form { department: :census }
  var stranger = Branch {}, friend = Branch { friend: :census }
  changes_terms =
    play(edit stranger, bureaucracy, :send(form)) != play(edit friend, bureaucracy, :send(form))
  expect favour(desk).contains("any new certificate") == changes_terms
}

expect objection(:unanswered(:staff), [], 1) == "The box marked Staff was left blank."
expect price(:office) == []

expect price(:ship)
  == ["When asked, you must declare Whereabouts as “At sea”.", "You lose every Wednesday."]

expect instruction(:send(Form {
  department: :fire,
  answers: [:at_sea, :three],
  enclosures: [0, 3],
})) == "Fax Fire, declaring “At sea” and “Three”, and enclose No. 1 and No. 4."
