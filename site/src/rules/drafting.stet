// Makes up a bureaucracy. A draft may well be impossible, and is only used once a route is found.
import random { Rng }
import ./answers { Answer, Topic }
import ./bureaucracy { Bureaucracy, Desk, Favour, Rule }
import ./classifications { Classification }
import ./departments { Department }

pub type DeskCount = Int where 4 <= it <= 8

// The desks are listed so that each wants only earlier ones, with Payroll last. The exceptions are
// the first few, which each want something that can't be had without them.
pub fn draft(edit rng: Rng, size: DeskCount) -> Bureaucracy {
  others = rng.sample(Department.all.filter(it => it != :payroll), size - 1)
  var desks = (others + [Department.payroll]).map(department => Desk { department })
  absurdities = rng.sample(Classification.all.filter(it => it != :office), 3)
  circle_count = if size < 7 { 2 } else { 3 }

  chain(edit rng, edit desks, circle_count)
  close_circles(edit rng, edit desks, circle_count, absurdities)
  set_questions(edit rng, edit desks)
  for edit desk in desks { desk.valid_days = u8(rng.between(3, size / 2 + 4)) }
  add_carbon_copies(edit rng, edit desks)
  add_second_loophole(edit rng, edit desks, absurdities[2])
  for edit desk in desks {
    if desk.department != :payroll and desk.favour == :sympathy {
      desk.favour = pick_favour(edit rng, desk)
    }
  }

  Bureaucracy { desks }
}

fn pick<T: Copy>(edit rng: Rng, items: [T]) -> T { items[rng.below(items.size)] }

// Leaves every desk on some path to Payroll.
fn chain(edit rng: Rng, edit desks: List<Desk>, circle_count: Int) {
  var unwanted = desks[..circle_count].map(desk => desk.department)
  for at in circle_count..desks.size {
    is_payroll = at == desks.size - 1
    count = if is_payroll or unwanted.size > 2 and rng.chance(0.6) { unwanted.size } else { 1 }
    var wanted = rng.sample(unwanted, if is_payroll { count } else { min(count, 2) })
    if wanted.size == 1 and rng.chance(0.45) {
      extra = desks[rng.below(at)].department
      if not wanted.has(extra) { wanted.push(extra) }
    }

    for department in wanted { desks[at].rules.push(Rule { demand: :approval(department) }) }
    unwanted.retain(department => not wanted.has(department))
    unwanted.push(desks[at].department)
  }
}

// The second circle is broken by a friend, and the others by a classification.
fn close_circles(edit rng: Rng, edit desks: List<Desk>, count: Int, absurdities: [Classification]) {
  for at in 0..count {
    rule = Rule { demand: :approval(pick(edit rng, dependents(desks, at, count))) }
    if at == 1 {
      desks[at].rules.push(rule)
      desks[at].favour = :overlooks(rule.demand)
    } else {
      desks[at].rules.push(Rule { ..rule, exempts: absurdities[at / 2] })
    }
  }
}

// The later departments that need this desk's certificate, directly or through others.
fn dependents(desks: [Desk], at: Int, circle_count: Int) -> List<Department> {
  var found = List<Department>()
  for desk in desks[circle_count..] {
    if desk.wants().any(it => it == desks[at].department or found.has(it)) {
      found.push(desk.department)
    }
  }

  found
}

// About half of the desks ask about one topic, so that they have something to fall out over.
fn set_questions(edit rng: Rng, edit desks: List<Desk>) {
  disputed = pick(edit rng, Topic.all)
  for edit desk in desks {
    first = if rng.chance(0.5) { disputed } else { pick(edit rng, Topic.all) }
    second = if rng.chance(0.6) { pick(edit rng, Topic.all) } else { first }
    desk.questions = Topic.all.filter(topic => topic == first or topic == second)
    if desk.department != :payroll and rng.chance(0.7) {
      desk.rules.push(Rule { demand: :answer(pick(edit rng, first.answers())) })
    }
  }
}

// A copy goes only where it can do harm, to a desk that asks one of the same questions.
fn add_carbon_copies(edit rng: Rng, edit desks: List<Desk>) {
  for at in 0..desks.size - 1 {
    sender = desks[at]
    readers = desks.filter(desk => {
      desk.department != sender.department
        and not desk.wants().has(sender.department)
        and desk.questions.any(topic => sender.questions.has(topic))
    })

    if not readers.is_empty() and rng.chance(0.45) {
      desks[at].copies_to = pick(edit rng, readers).department
    }
  }
}

// This one frees a desk's answer. It may be a short cut, or just a way to waste a day.
fn add_second_loophole(edit rng: Rng, edit desks: List<Desk>, absurdity: Classification) {
  start = rng.below(desks.size)
  for offset in 0..desks.size {
    for edit rule in desks[(start + offset) % desks.size].rules {
      if rule.demand is :answer(_) {
        rule.exempts = absurdity
        return
      }
    }
  }
}

fn pick_favour(edit rng: Rng, desk: Desk) -> Favour {
  var favours = desk.insists_on().map(answer => Favour.overlooks(:answer(answer)))
  favours.push(if desk.copies_to is none { :extra_ink } else { :loses_copy })
  pick(edit rng, favours)
}
