.cases {
  /* This is what Stet's look gives a dialog. */
  --dialog-padding: 24px;
  /* On a narrow touch screen, Restart and Cancel take two rows. This has the margin above them. */
  --tallest-footer: 124px;
  width: min(36rem, 100vw - 24px);
  scroll-padding-bottom: var(--tallest-footer);
  background: var(--paper);
}

h2 { outline: 0; font: 700 24px/1.2 var(--font-heading) }

.reaches { display: grid; grid-template-columns: repeat(auto-fit, minmax(92px, 1fr)); gap: 8px }
.reaches button { display: grid; justify-items: center; gap: 0; padding: 12px 4px; border-radius: 2px 12px 2px 2px; font-weight: 700; background: var(--manila) }
.reaches button:hover { background: #f5e6bc }
.reaches b { font: 700 32px/1 var(--font-heading) }
.reaches small { margin-bottom: 6px; font-weight: 400 }

form { display: flex; flex-direction: row; align-items: end; gap: 8px }
label { flex: 1 }
form button { align-self: end }

section { display: grid; gap: 8px; padding-top: 10px; border-top: 1px dashed #b3aa95 }
section p { margin: 0 }
h3 { margin: 0; font: 700 19px/1.2 var(--font-heading) }

.careers { display: flex; flex-wrap: wrap; align-items: end; gap: 8px 16px }
.careers > button { font-weight: 700; background: var(--manila) }
.careers form { flex: 1 1 280px }
.careers p { width: 100%; text-align: end }

.resume { display: flex; flex-wrap: wrap; align-items: center; gap: 4px 12px }
.resume p { flex: 1 1 240px }

/* Restart and Cancel stay in reach under a long list of scores, flush with the dialog's edge. */
footer { position: sticky; bottom: calc(-1 * var(--dialog-padding)); z-index: 3; margin-block: 4px -12px; padding-block: 12px; background: var(--paper) }
