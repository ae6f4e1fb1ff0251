import ./branch { Branch }
import ./bureaucracy { Bureaucracy }
import ./history { leads_to }
import ./moves { Move, replay }

// A bureaucracy, together with a way through it. The page only ever plays a Case.
pub type Case { pub readonly bureaucracy: Bureaucracy, pub readonly route: List<Move> }
  claim any ending: Branch {
    leads_to(@bureaucracy, @route, ending) and ending.is_reinstated()
  }
  claim @bureaucracy.has_strict_payroll()

// Returns none unless the route works when it's played by the same rules as the player's moves, and
// can be started over.
pub fn Case.checked(take bureaucracy: Bureaucracy, take route: List<Move>) -> Case? {
  claim (result is not none)
    == (replay(bureaucracy, route).is_reinstated() and bureaucracy.has_strict_payroll())
  claim if result is some(case) { case.bureaucracy == bureaucracy and case.route == route }

  if not replay(bureaucracy, route).is_reinstated() { return none }
  if not bureaucracy.has_strict_payroll() { return none }
  Case { bureaucracy, route }
}

// The day on which the route gets the branch reinstated.
pub fn Case.par(self) -> Int {
  certificates = replay(@bureaucracy, @route).certificates
  payslip = certificates.first_where(it => it.issuer == :payroll) else panic("the route works")
  payslip.issued_on
}
