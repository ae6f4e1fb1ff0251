// Five cases in a row, on one tin of biscuits.
import json { Json }
import ./branch { Branch }
import ./bureaucracy { Bureaucracy }
import ./correspondence { Note, Step }
import ./dossier { Dossier }
import ./generator { CaseNumber }
import ./history { follows }
import ./moves { play }
import ./paperwork { Paperwork }

pub type CareerNumber = Int where 0 <= it <= 999

pub const case_count = 5
pub const ration = 20
pub const page_two_price = 4

// `eaten` has a figure for each case reached. `dossier` is the last of those, and `is_paid` says
// whether it's won. The tin isn't kept, so it can't disagree with what was sent and eaten.
pub type Career {
  pub readonly number: CareerNumber,
  pub readonly eaten: List<Size>,
  pub readonly is_paid: Bool,
  pub readonly dossier: Dossier,
}
  claim 1 <= @eaten.size <= 5
  claim @dossier.case_number == 3000 + 1000 * @eaten.size + @number

  // The tin never goes below zero.
  claim @eaten.sum() <= 20 * @eaten.size

  // What was eaten stays eaten, and a career that's over stays just as it ended.
  claim every method { keeps_eaten(old self, self) }
  claim every method {
    if (old self).is_over() { identical(self, old self) }
  }

pub Career is Json

pub spec fn keeps_eaten(before: Career, after: Career) -> Bool {
  last = before.eaten.size - 1
  after.number == before.number
    and after.eaten.size > last
    and after.eaten[..last] == before.eaten[..last]
    and after.eaten[last] >= before.eaten[last]
}

pub fn Career.new(number: CareerNumber) -> Career {
  claim result.number == number and result.eaten == [0] and result.tin() == 20
  claim not result.is_paid and result.dossier.is_blank()

  Career {
    number,
    eaten: [0],
    is_paid: false,
    dossier: Dossier { case_number: case_in(number, 0) },
  }
}

// Each case has one more department than the one before.
pub fn case_in(number: CareerNumber, index: Int) -> CaseNumber {
  require 0 <= index < case_count

  CaseNumber(4000 + 1000 * index + number)
}

pub fn Career.tin(self) -> Int {
  claim result == 20 * @eaten.size - @eaten.sum() and result >= 0

  ration * @eaten.size - @eaten.sum()
}

pub fn Career.is_lost(self) -> Bool {
  claim result == (@tin() == 0 and not @is_paid)

  not @is_paid and @tin() == 0
}

pub fn Career.score(self) -> Int? {
  claim result == if @is_paid and @eaten.size == 5 { some(100 - @eaten.sum()) } else { none }

  if @is_paid and @eaten.size == case_count { @tin() } else { none }
}

pub fn Career.is_over(self) -> Bool { @is_lost() or @score() is not none }

// Whether its present case can still be played.
pub fn Career.is_open(self) -> Bool { not @is_paid and not @is_lost() }

pub fn Career.can_afford_page_two(self) -> Bool {
  claim result == (@tin() >= 5)

  @tin() > page_two_price
}

// `bureaucracy` and `branch` are those of the present case.
pub fn Career.take_step(edit self, bureaucracy: Bureaucracy, branch: Branch, step: Step) {
  spec was = old self
  spec is_allowed = not was.is_paid and was.tin() >= if step is :move(_) { 1 } else { 5 }
  claim if not is_allowed { identical(self, was) }
  claim if is_allowed { @dossier.steps == was.dossier.steps + [step] }
  claim @eaten.size == was.eaten.size

  // Page two costs 4, and nobody loses by asking for it.
  claim if is_allowed and step is :page_two(_) { @tin() == was.tin() - 4 and @is_open() }

  // A move eats one for each day that it uses or loses, as long as there's one to eat.
  claim if is_allowed and step is :move(move) {
    any after: Branch {
      follows(bureaucracy, branch, move, after)
        and @is_paid == after.is_reinstated()
        and @tin() == max(0, was.tin() - (after.days_spent() - branch.days_spent()))
    }
  }

  if not @is_open() { return }
  match step {
    :page_two(_) => {
      if not @can_afford_page_two() { return }
      @eaten[@eaten.size - 1] += page_two_price
    }
    :move(move) => {
      var after = copy branch
      play(edit after, bureaucracy, move)
      appetite = min(after.days_spent() - branch.days_spent(), @tin())
      @eaten[@eaten.size - 1] += appetite
      @is_paid = after.is_reinstated()
    }
  }

  @dossier.add_step(bureaucracy, branch, step)
}

pub fn Career.fill_in(edit self, take paperwork: Paperwork) {
  claim @eaten == old @eaten and @is_paid == old @is_paid and @dossier.steps == old @dossier.steps

  if @is_open() { @dossier.paperwork = paperwork }
}

pub fn Career.restart(edit self, notes: [Note]) {
  claim @eaten == old @eaten and @is_paid == old @is_paid
  claim if @is_paid or @tin() == 0 {
    identical(self, old self)
  } else {
    @dossier.steps.is_empty() and @dossier.old_notes == notes
  }

  if @is_open() { @dossier.restart(notes) }
}

// Opens the next case, if this one is won. A second call then does nothing.
pub fn Career.go_on(edit self) {
  claim if old @is_paid and old @eaten.size < 5 {
    @eaten == old @eaten + [0] and @tin() == old @tin() + 20 and @is_open() and @dossier.is_blank()
  } else {
    identical(self, old self)
  }

  if not @is_paid or @is_over() { return }
  @dossier = Dossier { case_number: case_in(@number, @eaten.size) }
  @eaten.push(0)
  @is_paid = false
}
