# Reviews

## 2027-01-09, at cd59d87

Three small bugs, all in the page. I found none in the rules, the tin or Maureen's opinion.

### What I tried

All of it was in Chromium, and a phone means its mobile emulation, with touch.

- 195 games at random through the page, drawn from 60 cases, about 5,000 moves in all, with reloads and restarts. A separate model checked each reply, Maureen's list, the date, the tin and the days left. They all agreed.
- Losing a career by each kind of move, and winning one, in eight sizes of window.
- Double taps on "New case", double clicks on "Retry this case", two tabs, resuming a career, full storage, a save cut short, and odd case and career numbers.
- The costliest case to generate (8047), and games of 2,000 moves. No load took over 1.4 s, and no move or page two over 0.2 s.

### Bugs

1. **A form that has been faxed loses its answers when the branch is reclassified.**
   - Input: in case 1, become a ship. On Maps's form click "At sea", which is ticked already, and fax it. Become an office, and open Maps's form.
   - Right: "At sea" is ticked. README.md says "A form keeps its answers once it's been faxed", and this one was clicked as well.
   - Seen: "Swindon" is ticked, with no warning. If you click "Underground" and then "At sea" before faxing, it's kept.
   - Also in career 253: become a wetland, click "Migratory" on Stationery's form, fax it, and become a monastery. The form then says "Three".
2. **On a phone, a win makes the page too wide, and the first tap on "Next case" misses.**
   - Input: at 390 by 760, win case 4253 of career 253. Swipe down to the foot of the page, and tap "Next case, with 20 more biscuits".
   - Right: the page still fits the phone, and the tap opens case 5253.
   - Seen: the page is 465 wide after the win, and slides sideways. The finger comes down on the button, but the page jumps by 147 pixels and the click lands on "Requests for page two". The button is then below the screen.
   - It's the same at 360, 412 and 430 wide. It doesn't happen with reduced motion.
3. **A reload doesn't always bring a career's end into view.**
   - Input: at 390 by 760, in career 253, wait 19 times and fax Payroll. Scroll up to read the last reply, and reload.
   - Right: "The staff have gone home." is in view. README.md says that the end "is brought into view, as it is after a reload".
   - Seen: the page is back at the fax, with that heading 357 pixels below the screen. Opening the address afresh does show it.

### For the owner to decide

The first three are deliberate. Each of these was seen, and can cost a player something.

1. **Should Maureen pass a form that will bounce for a secret answer?** In career 253, befriend Ms Ashby and fax Fire "Swindon" and "None living". On Drains's form she then writes "I can't see anything wrong with it." It's rejected with "Whereabouts must be declared as “At sea”.", which eats a biscuit. The ticket says that she looks for the same kinds of mistake as a clerk. Only "How to play" warns of this, and naming the answer would give away every secret.
2. **Should page two charge for a route that the tin can't pay for?** In career 253, wait 15 times and ask. That leaves 1 biscuit, and only then does the sheet say that the route would eat 6.
3. **Should a career's case be free to scout?** Put career 253 aside, open single case 4253, and ask for page two. It gives for nothing the lines that cost 4 in the career, secret answers included. So a best score doesn't show that no help was had.
4. **Should a save that can't be read be dropped without a word?** With its last two characters cut off, the page opens case 1 and shows no notice, and the best scores are gone. The old text is kept in storage, but nothing in the page can bring it back.
5. **May a reload put biscuits back when storage is full?** The page says "Your changes couldn't be saved on this device." and plays on. After two waits in a new career, a reload takes the tin from 18 back to 20.
