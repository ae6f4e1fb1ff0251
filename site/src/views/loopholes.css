.offers { display: grid; gap: 10px; outline: 0 }

p { margin: 0; font-size: 13px; line-height: 1.35 }

.offer { display: flex; gap: 12px; padding: 12px; background: #fffdf7; box-shadow: 0 1px 3px #0005 }
.offer.current { box-shadow: 0 0 0 3px var(--biro) }
.offer > :global(svg) { flex: none; width: 44px; height: 44px; padding: 9px; border-radius: 50%; color: #fff; background: var(--biro) }
.offer > div { display: grid; justify-items: start; gap: 3px }

h2 { margin: 0; font: 700 20px/1.15 var(--font-heading) }
h2::first-letter { text-transform: uppercase }

.gain { font-weight: 700; color: var(--approved) }
.price { color: var(--stamp) }
.caption { margin-top: 5px; font-size: 11px; color: var(--biro) }
button { margin-top: 5px }
