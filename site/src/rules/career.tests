import random
import ./case { Case }
import ./correspondence { Correspondence }
import ./generator { case_for }
import ./moves { Move }
import ./rule_helpers { aimless_move }

fn fax_of(career: Career, case: Case) -> Correspondence {
  Correspondence(case.bureaucracy, career.dossier.steps)
}

fn step_on(edit career: Career, case: Case, step: Step) {
  career.take_step(case.bureaucracy, fax_of(career, case).branch, step)
}

// slow/every_case.sh runs this on every number.
fn check_winnable(number: CareerNumber) {
  var career = Career(number), days = List<Int>()
  for departments in 4..=8 {
    career.go_on()
    expect career.dossier.case_number == departments * 1000 + number
    case = case_for(career.dossier.case_number)
    for move in case.route { step_on(edit career, case, :move(move)) }

    days.push(case.par())
  }

  expect career.eaten.map(it => Int(it)) == days and career.score() == 100 - days.sum()
}

test "the official procedure wins a career, and eats one for each of its days" {
  set_time_limit(120s)
  check_winnable(each(0, 5, 253, 435, 771, 999))
}

// A career's rules, kept by taking biscuits out of a tin one at a time.
data Pantry { tin: Int = 20, eaten: List<Int> = [0], is_paid: Bool = false }

fn Pantry.eat_one(edit self) {
  if @tin == 0 { return }
  @tin -= 1
  @eaten[@eaten.size - 1] += 1
}

test "a career agrees with a tin that's emptied a biscuit at a time" (
  number: CareerNumber,
  seed: u16,
) {
  set_time_limit(120s)
  var rng = random.new(seed), career = Career(number), model = Pantry {}
  var case = case_for(career.dossier.case_number)

  // Some players stray often, and others keep to the official procedure and reach the last case.
  straying = rng.between(0, 3) * 8
  for _ in 0..80 {
    (before, fax) = (copy career, fax_of(career, case))
    can_play = model.tin > 0 and not model.is_paid
    var is_refused = not can_play
    match if rng.below(100) < straying { rng.below(5) } else if model.is_paid { 0 } else { 5 } {
      0 => {
        career.go_on()
        is_refused = not model.is_paid or model.eaten.size == 5
        if not is_refused {
          model = Pantry { tin: model.tin + 20, eaten: model.eaten + [0] }
          case = case_for(career.dossier.case_number)
        }
      }
      1 => career.restart([])
      2 => {
        step_on(edit career, case, :page_two([:wait]))
        is_refused = is_refused or model.tin < 5
        if not is_refused {
          for _ in 0..4 { model.eat_one() }
        }
      }
      choice => {
        move: Move = if choice == 5 and case.route.get(fax.moves.size) is some(next) {
          next
        } else {
          aimless_move(edit rng, case.bureaucracy, fax.branch)
        }

        step_on(edit career, case, :move(move))

        // Each day that's used or lost prints one sheet.
        printed = fax_of(career, case)
        for _ in fax.sheets.size..printed.sheets.size { model.eat_one() }

        model.is_paid = printed.pay_day() is not none
      }
    }

    if is_refused {
      expect career == before
    } else {
      expect career != before or fax.sheets.size == 2
    }

    expect career.tin() == model.tin and career.eaten.map(it => Int(it)) == model.eaten
    expect career.is_lost() == (model.tin == 0 and not model.is_paid)
    expect career.score()
      == if model.is_paid and model.eaten.size == 5 { some(model.tin) } else { none }
    expect json.try_decode<Career>(json.encode(career)) == career
  }
}

test "a lost day can't eat a biscuit that isn't there" {
  var career = Career(253)
  case = case_for(4253)
  for _ in 0..2 { step_on(edit career, case, :move(:wait)) }

  career.restart([])
  for _ in 0..17 { step_on(edit career, case, :move(:wait)) }

  step_on(edit career, case, :move(:reclassify(:wetland)))
  expect fax_of(career, case).branch.today == 20 and career.eaten == [20] and career.is_lost()
}
