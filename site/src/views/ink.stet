import ../rules/certificate { Certificate }

// How dark a certificate is drawn. A valid one stays readable, and then there's a plain drop.
pub fn strength(certificate: Certificate, today: Int) -> F64 {
  days_left = certificate.days_left(today)
  if days_left == 0 { return 0.13 }
  0.5 + 0.5 * F64(days_left) / F64(certificate.days)
}
