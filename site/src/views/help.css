.help { width: min(36rem, 100vw - 24px); background: var(--paper) }

h2 { outline: 0; font: 700 24px/1.2 var(--font-heading) }
dl { display: block }
dt { font: italic 700 17px/1.3 var(--font-heading); color: var(--stamp) }
dd { margin: 0 0 10px }
