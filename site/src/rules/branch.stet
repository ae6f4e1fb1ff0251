// Where the player's branch stands.
import json { Json }
import ./answers { Answer }
import ./bureaucracy { Demand, Desk, Favour, Rule }
import ./calendar
import ./certificate { Certificate }
import ./classifications { Classification }
import ./departments { Department }
import ./regulations { is_usable }

// A certificate's serial number is its place in `certificates`. The clerks loathe each other, so
// there's only ever one friend.
pub data Branch {
  today: Int = calendar.first_day,
  classification: Classification = :office,
  friend: Department? = none,
  certificates: List<Certificate> = [],
}

// Page one has the answers, and page two the serial numbers of the enclosed certificates.
pub data Form { department: Department, answers: List<Answer> = [], enclosures: List<Int> = [] }

pub Form is Json

pub fn Branch.is_reinstated(self) -> Bool {
  claim result == any held in @certificates { held.issuer == :payroll }

  @certificates.any(certificate => certificate.issuer == :payroll)
}

pub fn Branch.enjoys(self, desk: Desk, favour: Favour) -> Bool {
  @friend == desk.department and desk.favour == favour
}

pub fn Branch.is_excused(self, desk: Desk, rule: Rule) -> Bool {
  rule.exempts == @classification or @enjoys(desk, :overlooks(rule.demand))
}

// The serial numbers of the valid certificates from one department, oldest first.
pub fn Branch.valid_from(self, issuer: Department) -> List<Int> {
  claim every serial: Int { result.has(serial) == is_usable(self, issuer, serial) }

  var serials = List<Int>()
  for serial, certificate in @certificates {
    if certificate.issuer == issuer and certificate.is_valid_on(@today) { serials.push(serial) }
  }

  serials
}

// The demands that bind this branch today.
pub fn Branch.demands_at(self, desk: Desk) -> List<Demand> {
  desk.rules.filter(rule => not @is_excused(desk, rule)).map(rule => rule.demand)
}

// The days that have been used or lost. The calendar stops at reinstatement, but that day counts.
pub fn Branch.days_spent(self) -> Int {
  claim result == if @is_reinstated() { @today } else { @today - 1 }

  @today - calendar.first_day + (if @is_reinstated() { 1 } else { 0 })
}
