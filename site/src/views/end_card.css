/* Each card sets its own padding, its --verdict colour and its --heading-size. */
section {
  display: grid;
  justify-items: center;
  gap: 12px;
  outline: 5px double var(--verdict);
  outline-offset: -14px;
  text-align: center;
  background: #fffdf7;
}

section > :global(p) { margin: 0 }
.caption { color: var(--verdict) }
h2 { margin: 0; outline: 0; font: italic 700 var(--heading-size) var(--font-heading) }
h2 + :global(p) { font: 17px/1.35 var(--font-heading) }

section :global(dl) { display: grid; gap: 0; width: 100%; margin: 0; font: 13px/1.3 var(--typewriter) }
section :global(dl div) { display: flex; justify-content: space-between; gap: 12px; padding: 6px 0; border-bottom: 1px dotted #b3aa95 }
section :global(dt) { color: inherit }
section :global(dd) { margin: 0; font-weight: 700 }

section :global(.row) { justify-content: center }
