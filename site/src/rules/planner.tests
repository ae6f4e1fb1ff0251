import ./branch { Form }
import ./bureaucracy { Desk, Rule }
import ./case { Case }
import ./first_case { first_case }
import ./moves { replay }

test "the planner does the first case without wasting a day" {
  route = find_route(first_case.bureaucracy, Branch {}, 12) else panic("no route")
  expect Case.checked(first_case.bureaucracy, route).map(it => it.par()) == 7
}

test "it finds a way on from a carbon copy that has done its damage" {
  blunder: List<Move> = [
    :reclassify(:ship),
    :send(Form { department: :maps, answers: [:at_sea] }),
    :send(Form { department: :census, answers: [:none_living], enclosures: [0] }),
  ]
  rest = find_route(first_case.bureaucracy, replay(first_case.bureaucracy, blunder), 12)
    else panic("no route")
  expect replay(first_case.bureaucracy, blunder + rest).is_reinstated()
}

test "it finds nothing in a circle that has no loophole" {
  desks: List<Desk> = [
    Desk { department: :legal, rules: [Rule { demand: :approval(:payroll) }] },
    Desk { department: :payroll, rules: [Rule { demand: :approval(:legal) }] },
  ]
  expect find_route(Bureaucracy { desks }, Branch {}, 10) is none
}
