import ./bureaucracy { Rule }
import ./certificate { Certificate }

const fire = Desk {
  department: :fire,
  questions: [:whereabouts, :staff],
  rules: [Rule { demand: :approval(:maps), exempts: :ship }],
}

const holder = Branch {
  today: 3,
  certificates: [
    Certificate { issuer: :maps, issued_on: 1, days: 2 },
    Certificate { issuer: :maps, issued_on: 2, days: 2 },
  ],
}

test "an untouched form tells the truth and encloses the newest certificate" {
  expect Paperwork().form([], holder, fire)
    == Form { department: :fire, answers: [:swindon, :three], enclosures: [1] }
}

test "a ship's keeps its oath, and leaves out what a ship doesn't need" {
  expect Paperwork().form([], Branch { ..holder, classification: :ship }, fire)
    == Form { department: :fire, answers: [:at_sea, :three] }
}

test "a choice belongs to one department's form" {
  var paperwork = Paperwork()
  paperwork.declare(:fire, :migratory)
  paperwork.declare(:census, :underground)
  paperwork.enclose(:fire, :maps, none)
  bureaucracy = Bureaucracy { desks: [fire, Desk { department: :census }] }
  paperwork.carry_over(bureaucracy, holder, :send(Form { department: :census }))
  expect paperwork.form([], holder, fire)
    == Form { department: :fire, answers: [:swindon, :migratory] }
}

test "a chosen certificate gives way to a newer one when it fades" {
  var paperwork = Paperwork()
  paperwork.enclose(:fire, :maps, 0)
  expect paperwork.form([], holder, fire).enclosures == [0]
  expect paperwork.form([], Branch { ..holder, today: 4 }, fire).enclosures == [1]
  expect paperwork.form([], Branch { ..holder, today: 5 }, fire).enclosures == []
}

test "a box holds what was clicked, or else what was last faxed to that department" {
  made: List<Move> = [
    :send(Form { department: :fire, answers: [:at_sea, :three] }),
    :send(Form { department: :fire, answers: [:underground, :none_living] }),
    :send(Form { department: :maps, answers: [:swindon] }),
  ]
  var paperwork = Paperwork()
  paperwork.declare(:fire, :migratory)
  expect paperwork.form(made, Branch { classification: :ship }, fire).answers
    == [:underground, :migratory]
}
