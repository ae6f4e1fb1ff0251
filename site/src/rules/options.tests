import random
import ./generator { CaseNumber, case_for }
import ./moves { play }
import ./rule_helpers { aimless_move, forms_in_order }

test "the planner has a form for every department that would approve one" (
  number: CaseNumber,
  seed: u16,
) {
  set_time_limit(120s)
  bureaucracy = case_for(number).bureaucracy
  options = Options(bureaucracy)
  var rng = random.new(seed), branch = Branch {}
  for _ in 0..60 {
    moves = options.moves(bureaucracy, branch)
    for desk in bureaucracy.desks {
      is_tried = moves.any(move => move is :send(form) and form.department == desk.department)
      expect is_tried == not forms_in_order(branch, desk).is_empty()
    }

    play(edit branch, bureaucracy, aimless_move(edit rng, bureaucracy, branch))
  }
}
