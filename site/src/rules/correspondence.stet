// The long fax. It's worked out from the player's steps, which are all that's saved.
import json { Json }
import ./answers { Answer }
import ./branch { Branch, Form }
import ./bureaucracy { Bureaucracy }
import ./calendar
import ./classifications { Classification }
import ./departments { Department }
import ./history { begins_with, leads_to }
import ./moves { Move, Reply, is_fair, play }
import ./regulations { is_in_order }
import ./review { Objection }

// Asking for page two takes no time. All of its lines are saved, even the smudged ones, so that the
// next page two can carry on from them. An older save has only the legible ones.
pub type Step = move(Move) | page_two(List<Move>)

pub Step is Json

// The rest of page two is always smudged.
const legible_lines = 3

// A page two has its legible lines, and the days that its whole route would use or lose.
pub type Letter =
  | deletion
  | smudge
  | certificate(serial: Int)
  | rejection(Form, List<Objection>)
  | friendship(friend: Department, jilted: Department?)
  | reclassification(Classification)
  | silence
  | lost_day(Classification)
  | page_two(List<Move>, days: Int)

pub data Sheet { day: Int, letter: Letter }

// An answer that a department has turned out to insist on.
pub data Note { department: Department, answer: Answer }

pub Note is Json

// `advised_route` is the whole game as the latest page two would have it go, from day 1.
pub type Correspondence {
  pub readonly branch: Branch,
  pub readonly sheets: List<Sheet>,
  pub readonly moves: List<Move> = [],
  pub readonly advised_route: List<Move> = [],
}
  // A finished game stands at the day of reinstatement.
  claim every certificate in @branch.certificates {
    if certificate.issuer == :payroll { certificate.issued_on == @branch.today }
  }

// Any steps after reinstatement are ignored.
pub fn Correspondence.new(bureaucracy: Bureaucracy, steps: [Step]) -> Correspondence {
  // The page plays by the same rules as a case's route, and drops no move before reinstatement.
  claim leads_to(bureaucracy, result.moves, result.branch)
  claim begins_with(moves_in(steps), result.moves)
  claim result.branch.is_reinstated() or result.moves == moves_in(steps)
  claim result.branch.is_reinstated() or result.advised_route == latest_advice(steps)

  // A rejection stays on the fax as it was made, whatever has happened since.
  claim every sheet in result.sheets { was_fair(bureaucracy, result.moves, sheet) }

  day = calendar.first_day
  var fax = Correspondence {
    branch: Branch {},
    sheets: [Sheet { day, letter: :smudge }, Sheet { day, letter: :deletion }],
  }

  for at, step in steps {
    // Each step keeps the branch where the moves so far lead, which `record` relies on.
    invariant leads_to(bureaucracy, fax.moves, fax.branch)
    invariant fax.moves == moves_in(steps[..at])
    invariant fax.advised_route == latest_advice(steps[..at])

    if fax.branch.is_reinstated() { break }
    match step {
      :move(move) => fax.record(bureaucracy, move)
      :page_two(lines) => fax.resend_page_two(bureaucracy, lines)
    }
  }

  fax
}

spec fn moves_in(steps: [Step]) -> [Move] {
  steps.flat_map(step => if step is :move(move) { [move] } else { [] })
}

spec fn latest_advice(steps: [Step]) -> [Move] {
  last = steps.last() else return []
  earlier = steps[..steps.size - 1]
  if last is :page_two(lines) { moves_in(earlier) + lines } else { latest_advice(earlier) }
}

// If the sheet is a rejection, it was a fair reply to a form that was sent on the sheet's day.
spec fn was_fair(bureaucracy: Bureaucracy, moves: [Move], sheet: Sheet) -> Bool {
  :rejection(form, reasons) = sheet.letter else return true
  desk = bureaucracy.desk(form.department) else return false
  any sent in 0..moves.size {
    moves[sent] == :send(form) and any then: Branch {
      leads_to(bureaucracy, moves[..sent], then)
        and then.today == sheet.day
        and is_fair(desk, then, form, :rejected(reasons))
    }
  }
}

fn Correspondence.resend_page_two(edit self, bureaucracy: Bureaucracy, lines: [Move]) {
  proved require leads_to(bureaucracy, @moves, @branch)
  claim @branch == old @branch and @moves == old @moves
  claim @advised_route == @moves + lines

  // Earlier sheets are left alone, and the new one shows how the route begins.
  claim @sheets.size == old @sheets.size + 1 and @sheets[..old @sheets.size] == old @sheets
  claim @sheets.last() is some(sheet)
    and sheet.day == @branch.today
    and sheet.letter is :page_two(shown, days)
    and shown.size == min(lines.size, 3)
    and begins_with(lines, shown)
    and any ending: Branch {
      leads_to(bureaucracy, @moves + lines, ending)
        and days == ending.days_spent() - @branch.days_spent()
    }

  @advised_route = @moves + lines
  legible = lines[..min(lines.size, legible_lines)]
  var ending = copy @branch
  for at, move in lines {
    invariant leads_to(bureaucracy, @moves + lines[..at], ending)

    play(edit ending, bureaucracy, move)
  }

  days = ending.days_spent() - @branch.days_spent()
  @sheets.push(Sheet { day: @branch.today, letter: :page_two(legible, days) })
}

fn Correspondence.record(edit self, bureaucracy: Bureaucracy, move: Move) {
  proved require leads_to(bureaucracy, @moves, @branch)
  claim @moves == old @moves + [move] and leads_to(bureaucracy, @moves, @branch)
  claim @advised_route == old @advised_route

  // Earlier sheets are left alone. The next is dated the day of the move, and any others are lost
  // days.
  spec printed = old @sheets.size
  claim @sheets.size > printed and @sheets[..printed] == old @sheets
  claim @sheets[printed].day == old @branch.today
  claim reports(bureaucracy, old @branch, move, @sheets[printed].letter)
  claim every i in printed + 1..@sheets.size { @sheets[i].letter is :lost_day(_) }

  before = @branch
  reply = play(edit @branch, bureaucracy, move)
  @moves.push(move)
  @sheets.push(Sheet { day: before.today, letter: letter_for(before, move, reply) })
  for day in before.today + 1..@branch.today {
    @sheets.push(Sheet { day, letter: :lost_day(@branch.classification) })
  }
}

spec fn reports(bureaucracy: Bureaucracy, before: Branch, move: Move, letter: Letter) -> Bool {
  match move {
    :send(form) => {
      desk = bureaucracy.desk(form.department) else return letter == :silence
      if is_in_order(desk, before, form) { return letter == :certificate(before.certificates.size) }
      letter is :rejection(shown, reasons)
        and shown == form
        and is_fair(desk, before, form, :rejected(reasons))
    }
    :befriend(chosen) => letter is :friendship(friend, _) and friend == chosen
    :reclassify(chosen) => letter == :reclassification(chosen)
    :wait => letter == :silence
  }
}

fn letter_for(before: Branch, move: Move, reply: Reply) -> Letter {
  match move {
    :send(form) => match reply {
      :approved(_) => :certificate(before.certificates.size)
      :rejected(objections) => :rejection(form, objections)
      :no_reply => :silence
    }
    :befriend(friend) =>
      :friendship(friend, if before.friend == friend { none } else { before.friend })
    :reclassify(classification) => :reclassification(classification)
    :wait => :silence
  }
}

// The day that the branch was reinstated, if it has been.
pub fn Correspondence.pay_day(self) -> Int? {
  claim result == if @branch.is_reinstated() { some(@branch.today) } else { none }

  @branch.certificates.first_where(it => it.issuer == :payroll)?.issued_on
}

pub fn Correspondence.rejection_count(self) -> Int {
  @sheets.count(it => it.letter is :rejection(_, _))
}

pub fn Correspondence.page_two_count(self) -> Int {
  @sheets.count(it => it.letter is :page_two(_, _))
}

// A form doesn't say what its department insists on. That comes out in a rejection, or from a
// friend.
pub fn Correspondence.notes(self, bureaucracy: Bureaucracy) -> List<Note> {
  claim every note: Note {
    result.has(note)
      == (is_insisted_on(bureaucracy, note)
        and any sheet in @sheets { gives_away(sheet.letter, note) })
  }

  secrets(bureaucracy).filter(note => @sheets.any(sheet => reveals(sheet.letter, note)))
}

pub fn secrets(bureaucracy: Bureaucracy) -> List<Note> {
  claim every note: Note { result.has(note) == is_insisted_on(bureaucracy, note) }

  bureaucracy.desks.flat_map(desk => desk.insists_on()
    .map(answer => Note { department: desk.department, answer }))
}

spec fn is_insisted_on(bureaucracy: Bureaucracy, note: Note) -> Bool {
  any desk in bureaucracy.desks {
    desk.department == note.department
      and any rule in desk.rules { rule.demand == :answer(note.answer) }
  }
}

spec fn gives_away(letter: Letter, note: Note) -> Bool {
  (letter is :friendship(friend, _) and friend == note.department)
    or (letter is :rejection(form, reasons)
      and form.department == note.department
      and any reason in reasons { reason == :unmet(:answer(note.answer)) })
}

fn reveals(letter: Letter, note: Note) -> Bool {
  match letter {
    :friendship(friend, _) => friend == note.department
    :rejection(form, objections) =>
      form.department == note.department and objections.has(:unmet(:answer(note.answer)))
    else => false
  }
}
