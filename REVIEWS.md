# Reviews

## 2027-01-09, at cd59d87

Three small bugs, all in the page. I found none in the rules, the tin or Maureen's opinion.

### What I tried

All of it was in Chromium, and a phone means its mobile emulation, with touch.

- 195 games at random through the page, drawn from 60 cases, about 5,000 moves in all, with reloads and restarts. A separate model checked each reply, Maureen's list, the date, the tin and the days left. They all agreed.
- Losing a career by each kind of move, and winning one, in eight sizes of window.
- Double taps on "New case", double clicks on "Retry this case", two tabs, resuming a career, full storage, a save cut short, and odd case and career numbers.
- The costliest case to generate (8047), and games of 2,000 moves. No load took over 1.4 s, and no move or page two over 0.2 s.

### Bugs

1. **A form that has been faxed loses its answers when the branch is reclassified.**
   - Input: in case 1, become a ship. On Maps's form click "At sea", which is ticked already, and fax it. Become an office, and open Maps's form.
   - Right: "At sea" is ticked. README.md says "A form keeps its answers once it's been faxed", and this one was clicked as well.
   - Seen: "Swindon" is ticked, with no warning. If you click "Underground" and then "At sea" before faxing, it's kept.
   - Also in career 253: become a wetland, click "Migratory" on Stationery's form, fax it, and become a monastery. The form then says "Three".
2. **On a phone, a win makes the page too wide, and the first tap on "Next case" misses.**
   - Input: at 390 by 760, win case 4253 of career 253. Swipe down to the foot of the page, and tap "Next case, with 20 more biscuits".
   - Right: the page still fits the phone, and the tap opens case 5253.
   - Seen: the page is 465 wide after the win, and slides sideways. The finger comes down on the button, but the page jumps by 147 pixels and the click lands on "Requests for page two". The button is then below the screen.
   - It's the same at 360, 412 and 430 wide. It doesn't happen with reduced motion.
3. **A reload doesn't always bring a career's end into view.**
   - Input: at 390 by 760, in career 253, wait 19 times and fax Payroll. Scroll up to read the last reply, and reload.
   - Right: "The staff have gone home." is in view. README.md says that the end "is brought into view, as it is after a reload".
   - Seen: the page is back at the fax, with that heading 357 pixels below the screen. Opening the address afresh does show it.

### For the owner to decide

The first three are deliberate. Each of these was seen, and can cost a player something.

1. **Should Maureen pass a form that will bounce for a secret answer?** In career 253, befriend Ms Ashby and fax Fire "Swindon" and "None living". On Drains's form she then writes "I can't see anything wrong with it." It's rejected with "Whereabouts must be declared as “At sea”.", which eats a biscuit. The ticket says that she looks for the same kinds of mistake as a clerk. Only "How to play" warns of this, and naming the answer would give away every secret.
2. **Should page two charge for a route that the tin can't pay for?** In career 253, wait 15 times and ask. That leaves 1 biscuit, and only then does the sheet say that the route would eat 6.
3. **Should a career's case be free to scout?** Put career 253 aside, open single case 4253, and ask for page two. It gives for nothing the lines that cost 4 in the career, secret answers included. So a best score doesn't show that no help was had.
4. **Should a save that can't be read be dropped without a word?** With its last two characters cut off, the page opens case 1 and shows no notice, and the best scores are gone. The old text is kept in storage, but nothing in the page can bring it back.
5. **May a reload put biscuits back when storage is full?** The page says "Your changes couldn't be saved on this device." and plays on. After two waits in a new career, a reload takes the tin from 18 back to 20.

## 2027-01-09, a second look, at ab7a900

One more small bug, in the page's layout. I found none in the rules or the saving. The code hasn't changed since the review above, so its bugs and questions still stand.

### What I tried

All of it was the released site in Chromium, and a phone means its mobile emulation, with touch.

- All 5,000 generated cases, played through the page by doing what page two's printed lines say. Each was won with no rejection and no objection from Maureen, and none later than the official procedure.
- 317 actions at random, shared between two tabs, among them starting, putting aside, resuming and restarting careers. After each, both tabs showed the same fax, pinboard, room, form and ticks as a fresh load of the save, and no biscuit came back.
- Page two after about 780 detours from its route, compared with restarting.
- Double clicks on a dialog's button where "Fax it", "Wait a day" or "Stuck?" lies under it. The second click did nothing.
- Moves by keyboard, ticking a box in a tab that has slept, the Back button, blocked storage, dark mode and forced colours.
- Fourteen sizes of window, from 280 to 2560 wide. The page slides sideways at 280, and by one pixel at 320 under "Certificates" on day 121. I don't count those.

### Bugs

1. **On a narrow phone, "Restart" is cut off to read "start".**
   - Input: at 320 by 568, start career 253 and tap "New case".
   - Right: the button at the foot reads "Restart case 4253, keeping my notes", and is inside the dialog.
   - Seen: it reads "start case 4253, keeping my notes". Its left 35 pixels are outside the dialog, and can't be scrolled to. It's the button that wipes the case's progress, and it doesn't ask first.
   - The words are cut at 330 wide too. At 344 only the button's edge is, and at 360 nothing is.

### For the owner to decide

1. **Should page two say when a restart is quicker?** You accepted its fresh start, but in a career that can lose a game that a free restart would win. In career 124, become a wetland, fax Morale "Migratory", wait, become an office, befriend Miss Lindqvist, fax Maps "Three", wait, and ask. That leaves 8 biscuits, and the sheet says to befriend Mrs Okafor and wait, on a route that would eat 14. Following it loses the career. Restarting and taking the official route wins the case with 1 left.
2. **Should Enter on a box fax the form?** In career 253, put the keyboard on "Three" on Fire's form and press Enter. The form is sent and rejected, which eats a biscuit. Browsers do that in any form, but a player may press it meaning to tick the box.
3. **What should become of a career if a later version changes its case?** README.md says only that an older save "may go differently", but the career can be left stuck. No version has caused this yet, so I edited two saves of career 253 by hand. Where the moves win but the save says unpaid, "Next case" does nothing and no restart is offered. Where the save says paid but the moves don't win, waiting, page two and restarting all do nothing. Neither gives a reason.
