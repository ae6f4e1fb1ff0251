// The rules of one bureaucracy, which never change during a case.
import ./answers { Answer, Topic }
import ./classifications { Classification }
import ./departments { Department }

// A department wants another's certificate enclosed, or a certain answer on the form.
pub type Demand = approval(Department) | answer(Answer)

// A rule that exempts a classification is a loophole.
pub data Rule { demand: Demand, exempts: Classification? = none }

// What a clerk will do for a friend.
pub type Favour = overlooks(Demand) | loses_copy | extra_ink | sympathy

pub const extra_ink_days = 3

// One department's part in a bureaucracy.
pub data Desk {
  department: Department,
  questions: List<Topic> = [],
  rules: List<Rule> = [],
  valid_days: u8 = 5,
  copies_to: Department? = none,
  favour: Favour = :sympathy,
}

pub data Bureaucracy { desks: List<Desk> }

pub fn Bureaucracy.desk(self, department: Department) -> read Desk? {
  claim if result is some(desk) {
    desk.department == department and @desks.has(desk)
  } else {
    every desk in @desks { desk.department != department }
  }

  @desks.first_where(desk => desk.department == department)
}

// Befriending Payroll's clerk is then as good as having no friend, which a fresh start relies on.
pub fn Bureaucracy.has_strict_payroll(self) -> Bool {
  @desks.all(desk => desk.department != :payroll or desk.favour == :sympathy)
}

// The departments whose certificates this desk asks for.
pub fn Desk.wants(self) -> List<Department> {
  claim every issuer: Department {
    result.has(issuer) == any rule in @rules { rule.demand == :approval(issuer) }
  }

  @rules.filter_map(rule => if rule.demand is :approval(issuer) { some(issuer) } else { none })
}

pub fn Desk.insists_on(self) -> List<Answer> {
  claim every answer: Answer {
    result.has(answer) == any rule in @rules { rule.demand == :answer(answer) }
  }

  @rules.filter_map(rule => if rule.demand is :answer(answer) { some(answer) } else { none })
}

pub fn Desk.can_waive(self, rule: Rule) -> Bool {
  rule.exempts is not none or @favour == :overlooks(rule.demand)
}

// The classifications that open a loophole somewhere.
pub fn Bureaucracy.offers(self) -> List<Classification> {
  Classification.all.filter(it => @desks.any(desk => desk.rules.any(rule => rule.exempts == it)))
}
