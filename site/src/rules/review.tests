import ./bureaucracy { Rule }
import ./certificate { Certificate }

const fire = Desk {
  department: :fire,
  questions: [:staff, :whereabouts],
  rules: [Rule { demand: :approval(:maps), exempts: :ship }, Rule { demand: :answer(:three) }],
  favour: :overlooks(:answer(:three)),
}

const from_maps = Certificate { issuer: :maps, issued_on: 1, days: 3, answers: [:at_sea] }
const from_census = Certificate { issuer: :census, issued_on: 2, days: 2, answers: [:none_living] }
const holder = Branch { today: 4, certificates: [from_maps, from_census] }
const good_form = Form { department: :fire, answers: [:three, :at_sea], enclosures: [0] }

test "a form that meets every rule draws no objection" {
  expect objections(fire, holder, good_form) == []
}

test "an empty form is told everything that it lacks" {
  expect objections(fire, holder, Form { department: :fire }) == [
    :unanswered(:staff), :unanswered(:whereabouts), :unmet(:approval(:maps)),
    :unmet(:answer(:three)),
  ]
}

test "a certificate is no use the day after its last, or left at home, or made up" {
  missing: List<Objection> = [:unmet(:approval(:maps))]
  expect objections(fire, Branch { ..holder, today: 5 }, good_form) == missing
  expect objections(fire, holder, Form { ..good_form, enclosures: [] }) == missing
  expect objections(fire, holder, Form { ..good_form, enclosures: [-1, 2] }) == missing
}

test "a certificate contradicts the form only once it's enclosed" {
  expect objections(fire, holder, Form { ..good_form, enclosures: [0, 1] }) == [
    :contradiction(
      Statement { answer: :three, source: :form },
      Statement { answer: :none_living, source: :enclosure(1) },
    ),
  ]
}

test "a carbon copy is read by the department that got it, until it fades" {
  var branch = holder
  branch.certificates[1].copied_to = :drains
  expect objections(fire, branch, good_form) == []

  branch.certificates[1].copied_to = :fire
  expect objections(fire, branch, good_form)
    is [:contradiction(_, Statement { source: :carbon_copy(1), .. })]

  branch.certificates[1].days = 1
  expect objections(fire, branch, good_form) == []
}

test "two carbon copies that disagree count only once one of them is enclosed" {
  herring = Certificate {
    issuer: :drains,
    issued_on: 2,
    days: 5,
    answers: [:herring],
    copied_to: :fire,
  }

  paperclips = Certificate { ..herring, issued_on: 3, answers: [:paperclips] }
  branch = Branch { ..holder, certificates: [from_maps, herring, paperclips] }
  expect objections(fire, branch, good_form) == []
  expect objections(fire, branch, Form { ..good_form, enclosures: [0, 2] }) == [
    :contradiction(
      Statement { answer: :herring, source: :carbon_copy(1) },
      Statement { answer: :paperclips, source: :enclosure(2) },
    ),
  ]
}

test "two carbon copies that disagree aren't named ahead of two enclosures that do" {
  herring = Certificate {
    issuer: :drains,
    issued_on: 1,
    days: 5,
    answers: [:herring],
    copied_to: :fire,
  }

  branch = Branch {
    today: 4,
    certificates: [
      herring,
      Certificate { ..herring, answers: [:paperclips] },
      Certificate { ..from_maps, answers: [:in_1987] },
      Certificate { ..from_census, answers: [:bronze_age] },
    ],
  }

  expect objections(fire, branch, Form { ..good_form, enclosures: [2, 3] }) == [
    :contradiction(
      Statement { answer: :in_1987, source: :enclosure(2) },
      Statement { answer: :bronze_age, source: :enclosure(3) },
    ),
  ]
}

test "a carbon copy doesn't count as an approval" {
  var branch = holder
  branch.certificates[0].copied_to = :fire
  expect objections(fire, branch, Form { ..good_form, enclosures: [] })
    == [:unmet(:approval(:maps))]
}

test "a ship is exempt, but has to say that it's at sea" {
  ship = Branch { classification: :ship }
  expect objections(fire, ship, Form { department: :fire, answers: [:three, :at_sea] }) == []
  expect objections(fire, ship, Form { department: :fire, answers: [:three, :underground] })
    == [:broken_oath(:at_sea)]
}

test "a broken oath and a contradiction are named along with everything else" {
  ship = Branch { ..holder, classification: :ship }
  form = Form { department: :fire, answers: [:underground], enclosures: [0] }
  expect objections(fire, ship, form) == [
    :unanswered(:staff),
    :unmet(:answer(:three)),
    :broken_oath(:at_sea),
    :contradiction(
      Statement { answer: :underground, source: :form },
      Statement { answer: :at_sea, source: :enclosure(0) },
    ),
  ]
}

test "only the department's own clerk can overlook its rule" {
  form = Form { ..good_form, answers: [:migratory, :at_sea] }
  expect objections(fire, Branch { ..holder, friend: :fire }, form) == []
  expect objections(fire, Branch { ..holder, friend: :maps }, form) == [:unmet(:answer(:three))]
}

test "a certificate that never reached the desk changes nothing" (
  desk: Desk,
  answers: List<Answer>,
  kept_at_home: List<Answer>,
) {
  form = Form { ..good_form, answers }
  var branch = holder
  branch.certificates.push(Certificate {
    issuer: :legal,
    issued_on: 3,
    days: 9,
    answers: kept_at_home,
  })

  expect objections(desk, branch, form) == objections(desk, holder, form)
}
