.ledger {
  --verdict: var(--approved);
  display: grid;
  justify-items: center;
  gap: 12px;
  padding: 28px;
  outline: 5px double var(--verdict);
  outline-offset: -14px;
  text-align: center;
  background: #fffdf7;
}

.lost { --verdict: var(--stamp) }

p { margin: 0 }
.caption { color: var(--verdict) }
h2 { margin: 0; outline: 0; font: italic 700 30px/1.05 var(--font-heading) }
.outcome { font: 17px/1.35 var(--font-heading) }

dl { display: grid; gap: 0; width: 100%; margin: 0; font: 13px/1.3 var(--typewriter) }
dl div { display: flex; justify-content: space-between; gap: 12px; padding: 6px 0; border-bottom: 1px dotted #b3aa95 }
dt { color: inherit }
dd { margin: 0; font-weight: 700 }

.row { justify-content: center }
