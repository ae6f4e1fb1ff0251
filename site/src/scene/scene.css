figure {
  display: flex;
  flex-direction: column;
  min-height: 180px;
  margin: 0;
  border-radius: 6px;
  overflow: hidden;
  background: var(--paper);
  box-shadow: 0 4px 12px #0006;
}

/* Where it's short of height, the whole picture is drawn smaller, in the middle of its mount. */
.mount { flex: 0 1 auto; min-height: 0; aspect-ratio: 800 / 430; container-type: size }
svg { display: block; height: 100cqh; margin: 0 auto; aspect-ratio: 800 / 430; background: #1b1b1b }

figcaption {
  margin: 0;
  padding: 6px 12px;
  font: italic 15px/1.3 var(--font-heading);
  text-align: center;
  color: var(--ink);
}

.set { transform-origin: 400px 260px; animation: appear 0.9s }
.afloat { animation: appear 0.9s, sway 7s ease-in-out infinite }
.dusk { fill: #0b1230; opacity: 0.5; animation: appear 0.9s }

@keyframes appear { from { opacity: 0 } }
@keyframes sway { 0%, 100% { rotate: -1.1deg } 50% { rotate: 1.1deg } }
