.ledger { --verdict: var(--approved); --heading-size: 30px/1.05; padding: 28px }
.lost { --verdict: var(--stamp) }
