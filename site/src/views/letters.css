article { display: grid; gap: 8px; padding: 12px 16px 16px; font: 13px/1.35 var(--typewriter) }

p, h3, ul, ol { margin: 0 }

h3 { font: 700 16px/1.2 var(--typewriter); text-transform: uppercase; color: inherit }

.banner {
  display: flex;
  justify-content: space-between;
  gap: 10px;
  padding-bottom: 3px;
  border-bottom: 1px solid;
  font-size: 11px;
  text-transform: uppercase;
  color: var(--soft-ink);
}

.footnote { font-size: 12px; color: var(--soft-ink) }

.quiet { padding: 12px 16px; font: italic 12px/1.35 var(--typewriter); color: var(--soft-ink) }

.stamp {
  justify-self: start;
  margin: 4px 0 2px;
  padding: 3px 10px;
  border: 4px double;
  border-radius: 4px;
  font: 800 17px/1.2 var(--font-sans);
  letter-spacing: 0.14em;
  color: var(--stamp);
  rotate: -3deg;
}

.stamp.blue { color: var(--biro); rotate: 2deg }

.objections, .procedure { display: grid; gap: 6px; padding-inline-start: 22px; font-weight: 700 }
.objections { padding-inline-start: 16px; list-style: square }
.procedure { padding-inline-start: 26px }

.handwritten { display: grid; gap: 6px; font: italic 15px/1.35 var(--font-heading); color: var(--biro) }

.certificate {
  display: grid;
  justify-items: center;
  gap: 2px;
  padding: 10px;
  border: 5px double;
  font-weight: 700;
  text-align: center;
  color: var(--department);
  transition: opacity 1.5s;
}

.certificate :global(svg) { width: 26px; height: 26px }
.certificate h3 { margin-bottom: 4px; font: 700 20px/1.15 var(--font-heading); text-transform: none }
.term { font-size: 12px; font-weight: 400 }

.remaining { justify-self: end; font: italic 14px/1 var(--font-heading); color: var(--biro) }
.remaining.gone { color: var(--stamp) }

.smudge {
  height: 44px;
  background:
    repeating-linear-gradient(90deg, #0000 0 37px, #f8f4e9aa 37px 38px, #0000 38px 91px, #f8f4e966 91px 94px),
    repeating-linear-gradient(var(--ink) 0 5px, #4d4757 5px 6px, var(--ink) 6px 13px, #8f8996 13px 14px);
  mask: linear-gradient(176deg, #0000, #000 30% 85%, #0005);
}

.smudge.tall { height: 150px }
