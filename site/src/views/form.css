form {
  display: grid;
  gap: 9px;
  max-width: none;
  padding: 14px 16px 16px;
  border-top: 5px solid var(--department);
  background: #fffdf7;
  box-shadow: 0 1px 3px #0005;
}

header { display: flex; align-items: center; gap: 12px; color: var(--department) }
header > :global(svg) { flex: none; width: 44px; height: 44px; padding: 8px; border: 2px solid; border-radius: 50% }

h2 { margin: 0; font: 700 21px/1.15 var(--font-heading); color: inherit }

p { margin: 0 }
.terms { font-size: 13px; line-height: 1.3; color: var(--soft-ink) }

h3.caption { margin-top: 3px; padding: 3px 7px; color: #fff; background: var(--department) }

fieldset { display: grid; gap: 3px; min-width: 0; margin: 0; padding: 0; border: 0 }
legend { margin: 0 0 3px; padding: 0; font-size: 13px; font-weight: 700 }
.enclosure legend { color: var(--department) }
.struck { text-decoration: line-through }

label { display: flex; align-items: center; gap: 6px; margin: 0; font: 13px/1.2 var(--font-sans); cursor: pointer }
input { flex: none; margin: 0 }

.boxes { display: flex; flex-wrap: wrap; gap: 4px }
.boxes label { flex: auto; min-height: 34px; padding: 3px 8px 3px 6px; border: 1px solid #c9c0aa; border-radius: 3px }
.boxes label:hover { background: #f3eddc }
.boxes label:has(:checked) { border-color: var(--ink); background: #fbf0c4 }

.slip, .carbon-copy { padding: 5px 7px; font: 12px/1.3 var(--typewriter) }
.slip { border: 1px dashed #b3aa95; background: var(--paper) }
.slip:has(:checked) { border: 1px solid var(--department) }
.slip b, .carbon-copy b { display: block }
.nothing { padding: 3px 8px; font-size: 12px; color: var(--soft-ink) }
.carbon-copy { color: var(--biro); background: #e4e9f8 }

.pencil, .opinion { font: italic 14px/1.25 var(--font-heading); color: var(--biro) }
.lacking { color: var(--stamp) }
.waived { color: var(--approved) }

.opinion { display: grid; gap: 2px; padding-inline-start: 9px; border-inline-start: 3px solid }
.opinion .caption { color: var(--soft-ink) }
.opinion ul { display: grid; gap: 2px; margin: 0; padding-inline-start: 16px }
.opinion li { margin: 0 }
.bounces { border-color: var(--stamp) }

button { justify-self: stretch; min-height: 42px; margin-top: 3px; font-size: 15px; font-weight: 700 }
