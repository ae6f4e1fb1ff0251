import ./bureaucracy { Rule }
import ./certificate { Certificate }

const fire = Desk {
  department: :fire,
  questions: [:whereabouts, :staff],
  rules: [Rule { demand: :answer(:three) }, Rule { demand: :approval(:maps) }],
  favour: :overlooks(:answer(:three)),
}

const copied = Certificate {
  issuer: :drains,
  issued_on: 1,
  days: 3,
  answers: [:at_sea],
  copied_to: :fire,
}

const ship = Branch { today: 2, classification: :ship, certificates: [copied] }
const muddle = Form { department: :fire, answers: [:swindon, :migratory] }
const three = Note { department: :fire, answer: :three }

test "with the answer in her notes, she names all that a clerk would" {
  expect mistakes(fire, ship, muddle, [three]) is [
    :unmet(:answer(:three)),
    :unmet(:approval(:maps)),
    :broken_oath(:at_sea),
    :contradiction(_, _),
  ]
}

test "without it she names the rest, even if another department is known to want that answer" {
  for notes in [List<Note>(), [Note { ..three, department: :maps }]] {
    expect mistakes(fire, ship, muddle, notes)
      is [:unmet(:approval(:maps)), :broken_oath(:at_sea), :contradiction(_, _)]
  }
}

test "a note is no mistake if its rule is waived, or isn't one of the department's" {
  form = Form { department: :fire, answers: [:swindon, :migratory] }
  missing: List<Objection> = [:unmet(:approval(:maps))]
  expect mistakes(fire, Branch { friend: :fire }, form, [three]) == missing
  expect mistakes(fire, Branch {}, form, [Note { ..three, answer: :none_living }]) == missing
}
