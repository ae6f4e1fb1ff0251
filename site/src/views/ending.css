.ending {
  --verdict: var(--approved);
  --heading-size: 46px/1;
  padding: 32px 28px;
  /* The stamp starts out wider than a phone. */
  overflow: clip;
}

.seal {
  margin: 10px 0;
  padding: 4px 22px;
  border: 7px double;
  border-radius: 8px;
  font: 900 40px/1.2 var(--font-sans);
  letter-spacing: 0.14em;
  text-transform: uppercase;
  color: var(--approved);
  rotate: -7deg;
  animation: stamp 0.3s 0.7s ease-in backwards;
}

dt { text-align: start }
.appraisal { font: italic 16px/1.3 var(--font-heading); color: var(--biro) }
.leftovers { font: 700 14px/1.3 var(--typewriter) }

@keyframes stamp { from { scale: 3; opacity: 0 } }
