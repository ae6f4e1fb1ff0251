figure { margin: 0; border-radius: 6px; overflow: hidden; background: var(--paper); box-shadow: 0 4px 12px #0006 }
svg { display: block; width: 100%; background: #1b1b1b }

figcaption {
  margin: 0;
  padding: 6px 12px;
  font: italic 15px/1.3 var(--font-heading);
  text-align: center;
  color: var(--ink);
}

.set { transform-origin: 400px 260px; animation: appear 0.9s }
.afloat { animation: appear 0.9s, sway 7s ease-in-out infinite }

@keyframes appear { from { opacity: 0 } }
@keyframes sway { 0%, 100% { rotate: -1.1deg } 50% { rotate: 1.1deg } }
