import ./bureaucracy { Rule }

const office_of_maps = Desk {
  department: :maps,
  questions: [:whereabouts],
  rules: [Rule { demand: :answer(:at_sea) }],
  valid_days: 2,
  copies_to: :payroll,
}

const payroll = Desk { department: :payroll, rules: [Rule { demand: :approval(:maps) }] }
const two_desks = Bureaucracy { desks: [office_of_maps, payroll] }
const ask_maps = Move.send(Form { department: :maps, answers: [:at_sea] })
const ask_payroll = Move.send(Form { department: :payroll, enclosures: [0] })

test "an approval is dated, repeats the answers and is copied as the desk says" {
  branch = replay(two_desks, [:wait, ask_maps])
  expect branch.today == 3
  expect branch.certificates == [
    Certificate { issuer: :maps, issued_on: 2, days: 2, answers: [:at_sea], copied_to: :payroll },
  ]
}

test "a rejection costs the day and leaves nothing on file" {
  var branch = Branch {}
  lie = Move.send(Form { department: :maps, answers: [:underground] })
  expect play(edit branch, two_desks, lie) == :rejected([:unmet(:answer(:at_sea))])
  expect branch == Branch { today: 2 }
}

test "Payroll takes a certificate on its last day, and not after" {
  expect replay(two_desks, [ask_maps, :wait, ask_payroll]).is_reinstated()
  expect not replay(two_desks, [ask_maps, :wait, :wait, ask_payroll]).is_reinstated()
}

test "certificates go on fading through the day that a ship loses" {
  expect replay(two_desks, [ask_maps, :reclassify(:museum), ask_payroll]).is_reinstated()
  expect not replay(two_desks, [ask_maps, :reclassify(:ship), ask_payroll]).is_reinstated()
}

test "a favour lasts until another clerk is befriended" {
  inky = Bureaucracy { desks: [Desk { ..office_of_maps, favour: :extra_ink }] }
  branch = replay(inky, [:befriend(:maps), ask_maps, :befriend(:payroll), ask_maps])
  expect branch.certificates.map(it => Int(it.days)) == [5, 2]

  forgetful = Bureaucracy { desks: [Desk { ..office_of_maps, favour: :loses_copy }] }
  copies = replay(forgetful, [ask_maps, :befriend(:maps), ask_maps]).certificates
  expect copies.map(it => it.copied_to) == [some(:payroll), none]
}

test "a form to a department that doesn't exist goes unanswered" {
  expect replay(two_desks, [:send(Form { department: :drains })]) == Branch { today: 2 }
}

test "a friend and a classification outlast every other kind of move" {
  refused = Move.send(Form { department: :maps })
  branch = replay(two_desks, [:befriend(:maps), :reclassify(:ship), refused, :wait, ask_maps])
  expect branch.friend == :maps and branch.classification == :ship
  expect replay(two_desks, [:reclassify(:ship), :befriend(:maps)]).classification == :ship
}

test "the day on which a classification is accepted isn't lost, but that day next week is" {
  rest_of_week = List.filled(4, Move.wait)
  expect replay(two_desks, [:reclassify(:museum)]).today == 2
  expect replay(two_desks, [Move.reclassify(:museum)] + rest_of_week).today == 7
}
