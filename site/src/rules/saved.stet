// All that's saved, and every way in which it can change.
import format { Flat }
import json { Json }
import ./branch { Branch }
import ./bureaucracy { Bureaucracy }
import ./career { Career, CareerNumber, keeps_eaten }
import ./correspondence { Note, Step }
import ./dossier { Dossier }
import ./generator { CaseNumber }
import ./paperwork { Paperwork }
import ./scores { Scores }

// `career` is being played, if there is one. Otherwise the single case is, and a career may have
// been put `aside`. The single case's fields are written at the top level, where older saves have
// them.
pub type Saved {
  single: Flat<Dossier> = Flat(Dossier {}),
  pub readonly career: Career? = none,
  pub readonly aside: Career? = none,
  pub readonly scores: Scores = Scores(),
}
  claim if @aside is some(waiting) { @career is none and not waiting.is_over() }
  claim every method { keeps_scores(old self, self) }

  // Until another is started, an unfinished career is kept, and nothing puts a biscuit back.
  claim every method except [start_career] {
    if (old self).unfinished() is some(before) {
      @latest_career() is some(after) and keeps_eaten(before, after)
    }
  }

  // Nothing that's done in a single case touches the career that's put aside.
  claim every method except [start_career, resume_career] {
    if old @aside is not none { identical(@aside, old @aside) }
  }

pub Saved is Json

// No score is lowered or removed, and the only new one is that of the career that's just been won.
spec fn keeps_scores(before: Saved, after: Saved) -> Bool {
  every number: CareerNumber {
    (was, now) = (before.scores.best.get(number), after.scores.best.get(number))
    now == was
      or (after.career is some(won)
        and won.number == number
        and won.score() is some(score)
        and now == score
        and (was else score) <= score)
  }
}

pub fn Saved.new() -> Saved { Saved {} }

data ScoresAlone is Json { scores: Scores }

// Reads a save's best scores, whatever else is wrong with it, so long as its text is whole.
pub fn scores_in(text: Str) -> Scores? { json.try_decode<ScoresAlone>(text)?.scores }

// The same game, with the best scores that were `rescued` from a save that can't be read.
pub fn with_rescued(saved: Saved, rescued: Scores) -> Saved {
  claim identical(result, Saved { ..saved, scores: result.scores })
  claim every number: CareerNumber {
    result.scores.best.get(number) == better(saved.scores, rescued, number)
  }

  var scores = copy saved.scores
  for number, biscuits in rescued.best { scores.record(number, biscuits) }

  Saved { ..saved, scores }
}

spec fn better(one: Scores, other: Scores, number: CareerNumber) -> Int? {
  score = other.best.get(number) else return one.best.get(number)
  max(score, one.best.get(number) else score)
}

// The case that's being played.
pub fn Saved.dossier(self) -> Dossier { @career?.dossier else @single.value }

fn Saved.latest_career(self) -> Career? {
  if @career is none { @aside } else { @career }
}

// The career that starting another would shred.
pub fn Saved.unfinished(self) -> Career? {
  career = try @latest_career()
  if career.is_over() { none } else { career }
}

pub fn Saved.fill_in(edit self, take paperwork: Paperwork) {
  if edit @career is some(career) {
    career.fill_in(paperwork)
  } else {
    @single.value.paperwork = paperwork
  }
}

// `bureaucracy` and `branch` are those of the case that's being played.
pub fn Saved.take_step(edit self, bureaucracy: Bureaucracy, branch: Branch, step: Step) {
  // A single case refuses no step, and the step that wins a career records its score.
  claim if old @career is none { @dossier().steps == (old self).dossier().steps + [step] }
  claim if @career is some(won) and won.score() is some(score) {
    @scores.best.get(won.number) is some(best) and best >= score
  }

  if edit @career is some(career) {
    career.take_step(bureaucracy, branch, step)
    if career.score() is some(score) { @scores.record(career.number, score) }
  } else {
    @single.value.add_step(bureaucracy, branch, step)
  }
}

pub fn Saved.restart(edit self, notes: [Note]) {
  if edit @career is some(career) { career.restart(notes) } else { @single.value.restart(notes) }
}

pub fn Saved.go_on(edit self) {
  if edit @career is some(career) { career.go_on() }
}

pub fn Saved.open_case(edit self, number: CaseNumber) {
  claim @career is none and identical(@aside, (old self).unfinished())
  claim @dossier().case_number == number and @dossier().is_blank()

  @aside = @unfinished()
  @career = none
  @single = Flat(Dossier { case_number: number })
}

pub fn Saved.start_career(edit self, number: CareerNumber) {
  claim @career == Career(number)

  self = Saved { career: Career(number), aside: none, scores: @scores }
}

pub fn Saved.resume_career(edit self) {
  claim if old @aside is none { identical(self, old self) } else { identical(@career, old @aside) }

  if @aside is not none {
    self = Saved { career: @aside, aside: none, scores: @scores }
  }
}
