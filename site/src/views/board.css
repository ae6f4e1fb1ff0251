.board {
  flex: none;
  container-type: inline-size;
  border: 6px solid #6b4526;
  border-radius: 6px;
  background:
    radial-gradient(#0000001c 1px, #0000 1.5px) 0 0 / 11px 13px,
    radial-gradient(#ffffff24 1px, #0000 1.5px) 4px 5px / 17px 9px,
    #d3ab78;
  box-shadow: inset 0 0 18px #5a351866, 0 4px 12px #0006;
}

.cork { position: relative }
.cork > svg { display: block; width: 100% }

polyline { fill: none; stroke: currentColor; stroke-width: 2; stroke-linecap: round }
path { fill: currentColor }
circle { fill: var(--paper); stroke: currentColor; stroke-width: 1.5 }

.demand, .waiver { color: #8f3325 }
.demand.lit { color: #c2140a }
.demand.lit polyline { stroke-width: 4 }
.carbon { color: var(--biro) }
.carbon polyline { stroke-dasharray: 0.5 6; stroke-width: 2.6 }
.demand.waived, .waiver.waived { color: var(--approved) }
.waived polyline, .waived path { opacity: 0.25 }

.index-card {
  position: absolute;
  display: grid;
  place-content: center;
  gap: 0.1em;
  width: 8em;
  height: 3.54em;
  min-height: 0;
  padding: 0.25em 0 0;
  border: 0;
  border-radius: 2px;
  font: inherit;
  line-height: 1.15;
  text-align: center;
  color: var(--department);
  background: var(--paper);
  box-shadow: 0 2px 4px #0007;
  translate: -50% -50%;
  rotate: -1.5deg;
  cursor: pointer;
  transition: scale 0.15s, background-color 0.6s;
}

.index-card:nth-of-type(even) { rotate: 1.5deg }
.index-card:hover { scale: 1.05 }
.index-card.held { color: #fff; background: var(--department) }
.index-card[aria-pressed="true"] { box-shadow: 0 0 0 2px var(--paper), 0 0 0 5px var(--ink), 0 4px 10px 3px #0007 }
.index-card:focus-visible { outline: 3px solid var(--biro); outline-offset: 6px }

.index-card::before {
  content: "";
  position: absolute;
  inset: -0.35em auto auto calc(50% - 0.35em);
  width: 0.7em;
  height: 0.7em;
  border-radius: 50%;
  background: radial-gradient(circle at 35% 30%, #ffe9a8, #a87816);
  box-shadow: 0 1px 2px #0008;
}

.index-card b { display: flex; align-items: center; justify-content: center; gap: 0.3em; font-size: 1.08em }
.holding { font: 0.9em/1.1 var(--typewriter); color: var(--soft-ink) }
.held .holding { font-weight: 700; color: inherit }

.friend {
  position: absolute;
  inset: -0.8em auto auto calc(50% - 0.8em);
  width: 1.6em;
  height: 1.6em;
  color: #fff;
  fill: #d8264f;
}

.legend {
  display: flex;
  flex-wrap: wrap;
  justify-content: center;
  gap: 0 14px;
  margin: 0;
  padding: 3px 8px;
  list-style: none;
  font-size: 12px;
  background: #f8f4e9b3;
}

.legend li { display: flex; align-items: center; gap: 5px; margin: 0 }
.sample { width: 20px; border-top: 2px solid #8f3325 }
.sample.dotted { border-top: 3px dotted var(--biro) }
