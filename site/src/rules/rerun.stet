// Why a fresh start works: a branch that has tidied up can go through a new branch's route, and
// gets the same replies. None of this runs in the page.
import ./branch { Branch, Form }
import ./bureaucracy { Bureaucracy, Desk }
import ./case { Case }
import ./certificate { Certificate }
import ./history { follows, gets_paid, has_one_ending, leads_to }
import ./moves { Move }
import ./regulations { is_in_order, really_fails }
import ./review { Objection, Statement }

// `late` stands where `new` does, but whole weeks later, and with `faded` useless papers in front.
spec fn is_rerun(new: Branch, late: Branch, faded: Int) -> Bool {
  delay = late.today - new.today
  delay % 5 == 0
    and late.classification == new.classification
    and (late.friend == new.friend or (new.friend is none and late.friend == :payroll))
    and faded >= 0
    and late.certificates.size == faded + new.certificates.size
    and every serial in 0..faded { is_spent(late.certificates[serial], late.today) }
    and every serial in 0..new.certificates.size {
      is_reissue(new.certificates[serial], late.certificates[faded + serial], delay)
    }
}

spec fn is_spent(paper: Certificate, today: Int) -> Bool {
  paper.issuer != :payroll and paper.issued_on + paper.days < today
}

spec fn is_reissue(first: Certificate, again: Certificate, delay: Int) -> Bool {
  again.issued_on == first.issued_on + delay
    and again == Certificate { ..first, issued_on: again.issued_on }
}

spec fn is_same_form(first: Form, again: Form, faded: Int) -> Bool {
  again.department == first.department
    and again.answers == first.answers
    and again.enclosures.size == first.enclosures.size
    and every i in 0..first.enclosures.size { again.enclosures[i] == faded + first.enclosures[i] }
}

pub spec fn is_same_move(first: Move, again: Move, faded: Int) -> Bool {
  :send(form) = first else return again == first
  again is :send(other) and is_same_form(form, other, faded)
}

// The same objection, about the certificates whose serial numbers are `offset` higher.
spec fn shifted(objection: Objection, offset: Int) -> Objection {
  :contradiction(one, other) = objection else return objection
  :contradiction(shifted_statement(one, offset), shifted_statement(other, offset))
}

spec fn shifted_statement(statement: Statement, offset: Int) -> Statement {
  match statement.source {
    :form => statement
    :enclosure(serial) => Statement {
      ..statement,
      source: :enclosure(shifted_serial(serial, offset)),
    }
    :carbon_copy(serial) => Statement {
      ..statement,
      source: :carbon_copy(shifted_serial(serial, offset)),
    }
  }
}

// No certificate is number -1.
spec fn shifted_serial(serial: Int, offset: Int) -> Int {
  if 0 <= serial + offset <= Int.max_value() { serial + offset } else { -1 }
}

// Each objection to one of the two forms has its twin for the other.
proof fn is_read_alike(desk: Desk, new: Branch, late: Branch, faded: Int, form: Form, again: Form) {
  require is_rerun(new, late, faded), is_same_form(form, again, faded)
  require desk.department != :payroll or desk.favour == :sympathy
  claim is_in_order(desk, new, form) == is_in_order(desk, late, again)

  prove every it: Objection {
    if really_fails(desk, new, form, it) { really_fails(desk, late, again, shifted(it, faded)) }
  }

  prove every it: Objection {
    if really_fails(desk, late, again, it) { really_fails(desk, new, form, shifted(it, -faded)) }
  }
}

// If both branches make the same move, the one is still a rerun of the other.
proof fn keeps_in_step(
  bureaucracy: Bureaucracy,
  faded: Int,
  new: Branch,
  move: Move,
  next: Branch,
  late: Branch,
  again: Move,
  later: Branch,
) {
  require bureaucracy.has_strict_payroll()
  require is_rerun(new, late, faded), is_same_move(move, again, faded)
  require follows(bureaucracy, new, move, next), follows(bureaucracy, late, again, later)
  claim is_rerun(next, later, faded)

  if move is :send(form)
      and again is :send(other)
      and bureaucracy.desk(form.department) is some(desk) {
    is_read_alike(desk, new, late, faded, form, other)
  }
}

// `whole` is `tidying` and then `route` over again.
proof fn ends_alike(
  bureaucracy: Bureaucracy,
  route: [Move],
  new: Branch,
  tidying: [Move],
  tidy: Branch,
  whole: [Move],
  late: Branch,
) {
  spec faded = tidy.certificates.size

  require bureaucracy.has_strict_payroll()
  require leads_to(bureaucracy, route, new), leads_to(bureaucracy, whole, late)
  require leads_to(bureaucracy, tidying, tidy), is_rerun(Branch {}, tidy, faded)
  require whole.size == tidying.size + route.size, whole[..tidying.size] == tidying
  require every i in 0..route.size { is_same_move(route[i], whole[tidying.size + i], faded) }
  decreases route.size

  claim is_rerun(new, late, faded)

  if route.is_empty() {
    has_one_ending(bureaucracy, tidying, tidy, late)
  } else {
    (last, last_again) = (route.size - 1, whole.size - 1)
    prove every a: Branch {
      every b: Branch {
        if leads_to(bureaucracy, route[..last], a)
            and leads_to(bureaucracy, whole[..last_again], b)
            and follows(bureaucracy, a, route[last], new)
            and follows(bureaucracy, b, whole[last_again], late) {
          is_rerun(new, late, faded)
        }
      }
    } by {
      ends_alike(bureaucracy, route[..last], a, tidying, tidy, whole[..last_again], b)
      keeps_in_step(bureaucracy, faded, a, route[last], new, b, whole[last_again], late)
    }
  }
}

// So a tidy branch that takes the case's own route gets paid, as a new one does.
pub proof fn pays_again(case: Case, tidying: [Move], tidy: Branch, whole: [Move]) {
  spec faded = tidy.certificates.size

  require leads_to(case.bureaucracy, tidying, tidy), is_rerun(Branch {}, tidy, faded)
  require whole.size == tidying.size + case.route.size, whole[..tidying.size] == tidying
  require every i in 0..case.route.size {
    is_same_move(case.route[i], whole[tidying.size + i], faded)
  }

  claim gets_paid(case.bureaucracy, whole)

  prove every new: Branch {
    every late: Branch {
      if leads_to(case.bureaucracy, case.route, new)
          and new.is_reinstated()
          and leads_to(case.bureaucracy, whole, late) {
        late.is_reinstated()
      }
    }
  } by {
    ends_alike(case.bureaucracy, case.route, new, tidying, tidy, whole, late)
  }
}
