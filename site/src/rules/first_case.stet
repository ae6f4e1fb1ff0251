// The case that a new player meets, written by hand to have one of everything: a circle that only
// a ship can leave, another that takes a friend, and two departments that can't both be right.
import ./branch { Form }
import ./bureaucracy { Bureaucracy, Desk, Rule }
import ./case { Case }
import ./moves { Move }

const desks: List<Desk> = [
  Desk {
    department: :maps,
    questions: [:whereabouts],
    rules: [Rule { demand: :approval(:registry), exempts: :ship }],
    valid_days: 5,
    favour: :extra_ink,
  },
  Desk {
    department: :census,
    questions: [:staff],
    rules: [
      Rule { demand: :approval(:maps) },
      Rule { demand: :answer(:none_living), exempts: :museum },
    ],
    valid_days: 3,
    copies_to: :fire,
    favour: :loses_copy,
  },
  Desk {
    department: :registry,
    questions: [:founded, :business],
    rules: [Rule { demand: :approval(:census) }, Rule { demand: :answer(:last_tuesday) }],
    valid_days: 6,
    favour: :overlooks(:answer(:last_tuesday)),
  },
  Desk {
    department: :fire,
    questions: [:staff],
    rules: [Rule { demand: :approval(:payroll) }, Rule { demand: :answer(:three) }],
    valid_days: 7,
    favour: :overlooks(:approval(:payroll)),
  },
  Desk {
    department: :payroll,
    questions: [:staff, :founded],
    rules: [Rule { demand: :approval(:registry) }, Rule { demand: :approval(:fire) }],
  },
]

const route: List<Move> = [
  :befriend(:fire),
  :send(Form { department: :fire, answers: [:three] }),
  :reclassify(:ship),
  :send(Form { department: :maps, answers: [:at_sea] }),
  :send(Form { department: :census, answers: [:none_living], enclosures: [1] }),
  :send(Form { department: :registry, answers: [:last_tuesday, :paperclips], enclosures: [2] }),
  :send(Form { department: :payroll, answers: [:three, :last_tuesday], enclosures: [0, 3] }),
]

// A constant is worked out at build time, so a route that didn't work would stop the build.
pub const first_case = Case.checked(Bureaucracy { desks }, route) else panic("the route must work")

expect first_case.par() == 7
expect Case.checked(Bureaucracy { desks }, route[..6]) is none
expect Case.checked(Bureaucracy { desks }, route[1..]) is none

test "a case is refused if Payroll's clerk does favours, since a fresh start befriends her" {
  var lenient = desks
  lenient[4].favour = :extra_ink
  expect Case.checked(Bureaucracy { desks: lenient }, route) is none
}
