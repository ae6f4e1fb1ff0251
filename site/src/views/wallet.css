.wallet { display: grid; gap: 12px; padding: 14px; background: #fffdf7; box-shadow: 0 1px 3px #0005 }

p { margin: 0; font-size: 13px; line-height: 1.3 }
p b { color: var(--department) }
.declared { font: 12px/1.3 var(--typewriter); color: var(--soft-ink) }

.holding-row { display: grid; gap: 4px }

.days { display: grid; grid-auto-flow: column; grid-auto-columns: 1fr; gap: 2px }
.heading span { display: grid; padding: 3px 0; font-size: 11px; line-height: 1.25; text-align: center }
.heading span:first-child { color: #fff; background-color: var(--ink) }
.heading b { font-size: 13px }

.bar span { height: 14px; background-color: #ece6d5 }
.bar .valid { background-color: var(--department) }
.lost { background-image: repeating-linear-gradient(135deg, #0000 0 3px, #fffdf7 3px 6px) }
.heading .lost { background-color: #d9d0b8 }
