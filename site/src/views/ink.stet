import ../rules/certificate { Certificate }

// How dark a certificate is drawn. A valid one stays readable, and then there's a plain drop.
pub fn strength(certificate: Certificate, today: Int) -> F64 {
  // It looks faded exactly when none of its days is today or still to come.
  spec is_spent = certificate.days == 0 or today > certificate.issued_on + certificate.days
  claim if is_spent { 0.1 <= result <= 0.2 } else { 0.5 <= result <= 1.001 }

  // It's in full ink until its first day is over.
  claim if not is_spent and today <= certificate.issued_on + 1 { result >= 0.999 }

  days_left = certificate.days_left(today)
  if days_left == 0 { return 0.13 }
  0.5 + 0.5 * F64(days_left) / F64(certificate.days)
}

test "the ink is paler each day, and then stays faded" (issued_on: u8, days: u8) {
  certificate = Certificate { issuer: :fire, issued_on, days }
  first_day = Int(issued_on) + 1
  for day in first_day..first_day + days {
    expect strength(certificate, day + 1) < strength(certificate, day)
  }

  expect strength(certificate, first_day + days) == strength(certificate, 1000)
}
