// Looks for a route to reinstatement. This is a beam search, so it can miss a route, and one that
// it finds needn't be the shortest. Nothing trusts it. Whatever it proposes is replayed, by
// Case.checked for a case's own route, and by `prefer` in advice.stet for page two's.
import ./answers { Answer }
import ./branch { Branch }
import ./bureaucracy { Bureaucracy }
import ./departments { Department }
import ./moves { Move, play }
import ./options { Options }

const beam_width = 24

type Attempt { branch: Branch, moves: List<Move> = [] }

pub fn find_route(bureaucracy: Bureaucracy, start: Branch, most_moves: Int) -> List<Move>? {
  options = Options(bureaucracy)
  var beam: List<Attempt> = [Attempt { branch: start }]
  for moves_left in reverse 0..most_moves {
    next = successors(bureaucracy, options, beam)
    winners = next.filter(attempt => attempt.branch.is_reinstated())
    if winners.min_by(attempt => rank(attempt.branch)) is some(winner) { return winner.moves }
    beam = most_promising(bureaucracy, next, moves_left)
  }

  none
}

// Winners are ranked by their next working day, so one that's paid a day later can tie. Which one
// is chosen decides what a case number means, so ranking them otherwise would scramble saved games.
fn rank(winner: Branch) -> Int { winner.classification.day_after(winner.today) }

fn successors(bureaucracy: Bureaucracy, options: Options, beam: [Attempt]) -> List<Attempt> {
  var next = List<Attempt>()
  for attempt in beam {
    for move in options.moves(bureaucracy, attempt.branch) {
      var branch = attempt.branch
      play(edit branch, bureaucracy, move)
      next.push(Attempt { branch, moves: attempt.moves + [move] })
    }
  }

  next
}

// Attempts that differ only in how fresh their papers are would crowd out real alternatives, so
// only the best of each kind is kept.
fn most_promising(bureaucracy: Bureaucracy, attempts: [Attempt], moves_left: Int) -> List<Attempt> {
  costs = attempts.map(attempt => cost(bureaucracy, attempt.branch))
  var beam = List<Attempt>(), kinds = Set<List<Int>>()
  for index in List.filled_by(attempts.size, i => i).sorted_by(i => costs[i]) {
    if beam.size == beam_width or costs[index].errands > moves_left { break }
    if kinds.add(kind_of(attempts[index].branch)) { beam.push(attempts[index]) }
  }

  beam
}

fn kind_of(branch: Branch) -> List<Int> {
  var papers = List<Int>()
  for certificate in branch.certificates {
    if not certificate.is_valid_on(branch.today) { continue }
    answers = certificate.answers.sum(answer => 1 << Int(answer))
    papers.push(answers * Department.all.size + Int(certificate.issuer))
  }

  papers.sorted() + [Int(branch.classification), branch.friend.map(it => Int(it)) else -1]
}

// Lower is better, field by field.
data Cost { errands: Int, day: Int, staleness: Int }

Cost is Ordered

fn cost(bureaucracy: Bureaucracy, branch: Branch) -> Cost {
  var errands = List<Errand>()
  add_errands(edit errands, bureaucracy, branch, :payroll, [])
  days_in_hand = branch.certificates.sum(it => it.days_left(branch.today))
  Cost { errands: errands.size, day: branch.today, staleness: -days_in_hand }
}

type Errand = fetch(Department, List<Answer>) | get_excused(Department)

// Lists what has to be done to hold a certificate from `issuer` that agrees with `wanted`. It
// takes no account of expiry or carbon copies, so it's only a guide.
fn add_errands(
  edit errands: List<Errand>,
  bureaucracy: Bureaucracy,
  branch: Branch,
  issuer: Department,
  wanted: [Answer],
) {
  desk = bureaucracy.desk(issuer) else return
  var answers = wanted.filter(answer => desk.questions.has(answer.topic))
  if errands.has(:fetch(issuer, answers)) or holds(branch, issuer, answers) { return }
  errands.push(:fetch(issuer, answers))

  for rule in desk.rules {
    if branch.is_excused(desk, rule) { continue }
    :answer(insisted) = rule.demand else continue
    if answers.any(it => it.contradicts(insisted)) {
      errands.push(:get_excused(issuer))
    } else if not answers.has(insisted) {
      answers.push(insisted)
    }
  }

  for rule in desk.rules {
    if branch.is_excused(desk, rule) { continue }
    :approval(other) = rule.demand else continue
    if desk.can_waive(rule) {
      errands.push(:get_excused(issuer))
    } else {
      add_errands(edit errands, bureaucracy, branch, other, answers)
    }
  }
}

fn holds(branch: Branch, issuer: Department, wanted: [Answer]) -> Bool {
  branch.certificates.any(certificate => {
    certificate.issuer == issuer
      and certificate.is_valid_on(branch.today)
      and not certificate.answers.any(answer => wanted.any(it => it.contradicts(answer)))
  })
}
