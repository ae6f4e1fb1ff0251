.machine { display: grid; grid-template-rows: auto minmax(0, 1fr); height: 100% }

.casing {
  position: relative;
  z-index: 1;
  display: flex;
  align-items: center;
  gap: 10px;
  padding: 10px 14px 20px;
  border-radius: 12px 12px 5px 5px;
  background: linear-gradient(#e6dfcb, #c4bba2);
  box-shadow: inset 0 2px #fff8, 0 6px 10px #0007;
}

.casing::after {
  content: "";
  position: absolute;
  inset: auto 8px 0;
  height: 9px;
  border-radius: 4px 4px 0 0;
  background: linear-gradient(#16130f 55%, #8d8778);
}

.maker { flex: 1; font: italic 800 11px/1.1 var(--font-sans); color: #5f5846 }

.display {
  width: 92px;
  padding: 4px 8px;
  border-radius: 3px;
  font: 700 13px/1 var(--typewriter);
  color: #22351c;
  background: #a5bb86;
  box-shadow: inset 0 1px 3px #0009;
}

.lamp { width: 10px; height: 10px; border-radius: 50%; background: #3f9a57 }
.printing .lamp { background: #f0562e; box-shadow: 0 0 8px #f0562e }

.roll {
  margin: 0 12px;
  overflow-y: auto;
  overflow-anchor: none;
  scrollbar-width: thin;
  scrollbar-color: #b9b09a var(--paper);
}

.sheet { display: grid; grid-template-rows: 1fr; background: var(--paper); border-bottom: 1px dashed #b3aa95 }

.sheet:last-child {
  padding-bottom: 8px;
  border: 0;
  mask: conic-gradient(from -45deg at bottom, #0000, #000 1deg 89deg, #0000 90deg) 50% / 14px 100%;
}

.feed { display: flex; flex-direction: column; justify-content: end; min-height: 0; overflow: hidden }

.printing .newest { animation: feed 0.7s steps(14) }

@keyframes feed { from { grid-template-rows: 0fr } }
