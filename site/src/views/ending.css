.ending {
  display: grid;
  justify-items: center;
  gap: 12px;
  padding: 32px 28px;
  /* The stamp starts out wider than a phone. */
  overflow: clip;
  outline: 5px double var(--approved);
  outline-offset: -14px;
  text-align: center;
  background: #fffdf7;
}

p { margin: 0 }
.caption { color: var(--approved) }
h2 { margin: 0; outline: 0; font: italic 700 46px/1 var(--font-heading) }
.verdict { font: 17px/1.35 var(--font-heading) }

.seal {
  margin: 10px 0;
  padding: 4px 22px;
  border: 7px double;
  border-radius: 8px;
  font: 900 40px/1.2 var(--font-sans);
  letter-spacing: 0.14em;
  text-transform: uppercase;
  color: var(--approved);
  rotate: -7deg;
  animation: stamp 0.3s 0.7s ease-in backwards;
}

dl { display: grid; gap: 0; width: 100%; margin: 0; font: 13px/1.3 var(--typewriter) }
dl div { display: flex; justify-content: space-between; gap: 12px; padding: 6px 0; border-bottom: 1px dotted #b3aa95 }
dt { text-align: start; color: inherit }
dd { margin: 0; font-weight: 700 }

.appraisal { font: italic 16px/1.3 var(--font-heading); color: var(--biro) }
.leftovers { font: 700 14px/1.3 var(--typewriter) }

@keyframes stamp { from { scale: 3; opacity: 0 } }
.row { justify-content: center }
