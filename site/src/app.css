.game {
  --room: #20302f;
  display: grid;
  grid-template-rows: auto auto minmax(0, 1fr);
  height: 100dvh;
  color: var(--ink);
  background: radial-gradient(120% 90% at 50% 0, #ffffff17, #0000 70%), var(--room);
  transition: background-color 1.2s;
}

.as-ship { --room: #15293f }
.as-museum { --room: #3c1a20 }
.as-monastery { --room: #2f261e }
.as-wetland { --room: #23321b }

header {
  display: flex;
  flex-wrap: wrap;
  align-items: center;
  gap: 8px 20px;
  padding: 10px 20px;
  color: var(--chalk);
}

h1 { margin: 0; font: italic 700 24px/1.2 var(--font-heading); color: inherit }

/* This wraps within itself, so that a warning doesn't move the buttons. */
.standing { display: flex; flex: 1 1 320px; flex-wrap: wrap; align-items: center; gap: 0 14px }
.rations { display: flex; flex-wrap: wrap; align-items: center; gap: 0 14px; width: 100% }
.career { margin: 0; font-size: 13px }
.biscuits { display: flex; align-items: center; gap: 5px; margin: 0; font: 700 14px/22px var(--typewriter); color: #f2c96b }

.case-number { margin: 0; font: 14px var(--typewriter) }
.date { margin: 0; font: 700 16px var(--typewriter); color: #f2c96b }

.warning-note { margin: 0; padding: 1px 9px; border-radius: 9px; font-size: 12px; font-weight: 700; color: var(--ink); background: #f2c96b }

nav { display: flex; flex-wrap: wrap; gap: 6px; margin-inline-start: auto }

nav button { color: var(--chalk); background: #ffffff12; border-color: #ffffff38; box-shadow: none }
nav button:has(small) { flex-direction: column; gap: 0; padding-block: 2px; line-height: 1.2 }
nav small { font-size: 11px; color: #f2c96b }
nav button:hover { background: #ffffff2b }

/* A reload may leave the page scrolled, so this stays in view. */
.unreadable { position: sticky; top: 0; z-index: 2; margin: 0 0 10px; padding: 6px 10px; font-weight: 700; text-align: center; background: #f2c96b }

main {
  grid-row: 3;
  display: grid;
  /* The middle column is about square, so it's limited by the window's height. */
  grid-template:
    "fax room desk" minmax(0, 1fr)
    / clamp(290px, 24vw, 400px) minmax(0, max(520px, 100dvh - 155px)) clamp(346px, 27vw, 440px);
  justify-content: center;
  gap: 16px;
  width: 100%;
  max-width: none;
  margin: 0 auto;
  padding: 0 20px;
}

.fax { grid-area: fax; min-height: 0 }

.room, .desk { display: grid; grid-auto-rows: max-content; gap: 12px; padding-bottom: 16px; overflow-y: auto; scrollbar-width: thin; scrollbar-color: #fff5 #0000 }

/* The pinboard keeps its size, and the picture gives way to it. */
.room { grid-area: room; display: flex; flex-direction: column; padding-bottom: 8px }
.desk { grid-area: desk }

/* On a tablet the fax stays at the side, and the rest scrolls past it. */
@media (width < 1100px) {
  .game { display: block; height: auto; min-height: 100dvh }
  main { grid-template: "fax room" auto "fax desk" 1fr / 290px minmax(0, 1fr); row-gap: 0 }
  .fax { position: sticky; top: 8px; height: calc(100dvh - 16px) }
  .room, .desk { overflow: visible; padding-bottom: 16px }
}

/* On a phone everything is in one column, with the fax under the picture. */
@media (width < 760px) {
  header { gap: 4px 14px; padding: 10px }
  h1 { width: 100% }
  nav { width: 100%; gap: 4px; margin: 4px 0 0 }
  nav button { flex: auto; padding-inline: 6px; font-size: 12px }
  main { display: flex; flex-direction: column; gap: 12px; padding: 0 10px }
  .room { display: contents }
  .room > :global(figure) { order: -2 }
  .fax { position: static; order: -1; height: 390px }
}
