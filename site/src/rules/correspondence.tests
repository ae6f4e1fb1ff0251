import ./first_case { first_case }

fn fax_of(moves: [Move]) -> Correspondence {
  Correspondence(first_case.bureaucracy, moves.map(move => Step.move(move)))
}

const honest_census = Form { department: :census, answers: [:three] }

test "each move adds a sheet, and so does each day that's lost" {
  fax = fax_of([:befriend(:maps), :reclassify(:ship), :befriend(:fire), :wait])
  expect fax.sheets[2..] == [
    Sheet { day: 1, letter: :friendship(:maps, none) },
    Sheet { day: 2, letter: :reclassification(:ship) },
    Sheet { day: 3, letter: :lost_day(:ship) },
    Sheet { day: 4, letter: :friendship(:fire, :maps) },
    Sheet { day: 5, letter: :silence },
  ]
}

test "the fax ends with the payslip" {
  fax = fax_of(first_case.route + [Move.wait])
  expect fax.sheets.last() == Sheet { day: 7, letter: :certificate(4) }
  expect fax.pay_day() == 7 and fax.rejection_count() == 0
  expect fax_of(first_case.route[..6]).pay_day() is none
}

test "page two takes no time" {
  fax = Correspondence(first_case.bureaucracy, [:page_two([:wait])])
  expect fax.branch.today == 1 and fax.page_two_count() == 1
}

test "page two shows three lines, and the rest of its route is remembered" {
  route = first_case.route
  steps = [Step.move(route[0]), :page_two(route[1..]), :move(route[1])]
  fax = Correspondence(first_case.bureaucracy, steps)
  expect fax.sheets[3] == Sheet { day: 2, letter: :page_two(route[1..4], 6) }
  expect fax.moves == route[..2] and fax.advised_route == route
}

test "what a department insists on is learned from its rejection or its clerk" {
  expect fax_of([]).notes(first_case.bureaucracy) == []
  expect fax_of([:send(honest_census), :befriend(:registry)]).notes(first_case.bureaucracy) == [
    Note { department: :census, answer: :none_living },
    Note { department: :registry, answer: :last_tuesday },
  ]
}

test "a rejection for something else gives nothing away" {
  lucky_guess = Form { ..honest_census, answers: [:none_living] }
  fax = fax_of([:send(lucky_guess)])
  expect fax.rejection_count() == 1 and fax.notes(first_case.bureaucracy) == []
}
