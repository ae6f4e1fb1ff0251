# Kindly Resend Page Two

This is a puzzle game in a web page. Head office has deleted your branch, and you have to prove by fax that it still exists, by getting a Payslip out of Payroll in as few days as you can. Each department wants another's certificate first, the certificates fade, and they contradict each other.

Choose a department on the pinboard to see its form. Each day you fax a form, befriend a clerk, have the branch reclassified, or wait. If you're stuck, ask for page two. For a longer game, "New case" offers a career of five cases on one tin of biscuits.

## Running it

The game is written in Stet, whose pages are experimental, and has been tried only in Chromium. It needs Node 22.15 or later.

    stet run --watch

Open http://127.0.0.1:8080. These clicks win case 1, if you let each reply print:

1. Click "Fire" on the pinboard, and "Befriend Ms Ashby".
2. Click "Fax it to Fire".
3. Click "Reclassification", and "Become a ship".
4. Click "Maps", and "Fax it to Maps".
5. Click "Census", "None living", and "Fax it to Census".
6. Click "Registry", "Last Tuesday", and "Fax it to Registry".
7. Click "Payroll", "Last Tuesday", and "Fax it to Payroll".

The page then says "You exist." and "Branch 114 was reinstated on day 7, as a ship."

    stet prove           # proves the claims
    stet test --scripts  # runs the tests, which need Python 3 and Chromium
    slow/every_case.sh   # tries all 5,000 cases and 1,000 careers
    stet release         # writes the site to site/dist

## The rules, and what's proved

A proved rule holds for any bureaucracy, branch and form, unless the code panics or never finishes. The proofs cover the rules, and not the page around them. Passing each click to the right rule just once, with the right case, day and notes, is only tested, and so are saving, the English and all that's drawn. The pictures were checked by eye, and no test listens to the sound.

### Cases and moves

These are proved:

- The game is always the result of your moves, played in order from day 1.
- You have one friend and one classification at a time, and each changes only when you choose another.
- A week has five days. Anything but an office must give one fixed answer, and loses one weekday, though not the day on which it's accepted. A move takes you to the next day that isn't lost.
- Only Payroll's approval reinstates you. The date then stops, so the winning fax ages no certificate, and the Payslip has all of its days left.

Every case comes with a workable route, its "official procedure", which needn't be the shortest. That's checked each time a case is made, by playing the route.

These are only tested:

- Case 1 is written by hand. Cases 4000 to 8999 are generated, the first digit is the number of departments, and a number always gives the same case.
- Each generated case has circular demands, a contradiction, and a route that uses a friend and a classification. Each is found within 1,000 drafts, or the page would panic. The tests try 50 cases, and slow/every_case.sh tries them all.
- The page has a control for each move of a route.
- A single case has no tin, and no way to lose. Its ending says whether you matched or beat the official procedure, and nothing in the game may suggest that it can't be beaten.

### Clerks and certificates

These are proved:

- A rejection names only requirements that your form really failed that day. It lists them all, but only one contradiction. A form that fails none is approved, and a rejected one isn't kept.
- Clerks compare only what reached their department: the form, its valid enclosures, and valid carbon copies. A copy fades with its certificate, and doesn't count as an approval.
- A contradiction counts only if at least one half is on the form or an enclosure. Two copies that disagree only with each other reject nothing, and are never named.
- A rejection stays true of its own day, as does any date on which it says that a certificate ran out. No move alters an earlier sheet.
- A certificate is valid on its stated days and no others, beginning the day after it's issued. It can be used any number of times, and no move alters or cancels it. A friend who loses the copy, or adds three days with darker ink, does so only for new ones.
- Ink is full until its first day is over, at least half strength while it's valid, and at most a fifth after that.
- An answer that a department insists on enters your notes exactly when a rejection names it or you befriend that clerk. A loophole or a favour reads the same whichever answer is the secret.

It's only tested that a restart keeps your notes, that no printed line is ever reworded, and that the days left and the ink on the page count from the date that's shown.

### Filling in forms

These are proved:

- What's faxed is what the boxes hold. Changing one box changes no other, and a rejection changes none of your choices.
- An answer is yours once you click it or fax its form, whatever the reply. It stands until you change it or restart the case.
- A chosen enclosure, or "Enclose nothing", stands until you change it, it fades, or that department approves a form. A faded certificate is never enclosed.

These are only tested:

- Clicking a box that's ticked already chooses it, and your choices outlast a reload.
- An answer that isn't yours follows your classification. Where no choice of enclosure stands, the box holds the newest certificate that's needed.

### Maureen's opinion

Just above every Fax button, Maureen pencils the mistakes that a clerk would name today. These are proved:

- Each mistake that she names is real, so she never objects to a form that would be approved.
- She finds all that a clerk would, except insisted answers that aren't in your notes, and says the same whatever those are. So a form that she passes can still bounce, but only for one of those.

It's only tested that the rejection then has her words, her order and her contradiction. So is the rule that her reading changes no tick, fax, note, date or biscuit, though the compiler checks that no view changes anything as it's drawn. A form that she objects to is sent as any other is.

### Page two

These are proved:

- Page two has a route to reinstatement from anywhere, by the same rules as your moves. What its search finds is checked on every call, and what it falls back on is proved to work. The route needn't be the shortest, and after a muddle it may be to wait until everything has faded and start again.
- If you've kept to the route that it last gave, it gives the rest of that, or one that pays sooner. If you're on the official route, it pays no later than that.
- It takes no time. Its sheet has the next three moves, or all if there are fewer, and counts the days of the whole route.

These are only tested:

- It also keeps its route, or the official one, if you've made other moves that came to the same thing. That's tried in one case.
- Each of its lines can be followed with the page's controls, and none is rejected. If any fax would win today, it says to send one. slow/every_case.sh tries both in every case.
- It may tell you to give an answer that's still secret, but doesn't say that it's insisted on.
- It takes no account of the tin, which may run out first, and never suggests a restart. In a career, its sheet says what the whole route would eat from that day, not counting its own price.

### Careers

These are proved:

- Careers are numbered 0 to 999. Career 253 is cases 4253, 5253, 6253, 7253 and 8253. Each has to be won before the next opens, on day 1 with no notes.
- Head Office sends 20 biscuits as each case opens, and leftovers carry on. The tin holds exactly what was sent less what was eaten, and never less than nothing.
- Every day that's used or lost eats one, including the day of the winning fax. Page two eats 4, and needs 5 in the tin. Restarts and ticks eat nothing, and nothing that's saved puts a biscuit back, short of starting another career.
- A career is lost exactly when the tin is empty and the case isn't won, so winning on the last biscuit counts. A career that's over, or its case once that's won, takes no more moves, page twos or restarts.
- Opening a single case puts an unfinished career aside, to be resumed as it stood, and nothing carries between them. A single case refuses no move or page two. A career that's over isn't kept, though its score is.
- Winning all five cases scores the biscuits left. Each career's best score is listed, highest first and ties by the lower number, and no play lowers or removes one.

These are only tested:

- The official procedures win every career, and the longest takes 17 days. The tests try six careers, and slow/every_case.sh tries them all.
- No reload or other tab puts a biscuit back, or eats one twice.
- The move that loses a career still prints its reply and moves the date on. The career's end lists what was eaten in each case reached.
- Starting a career shreds an unfinished one, even of the same number, and starting or resuming one shreds a single case. "New case", which also lists the scores, says which beforehand. It doesn't warn of a single case that's won, or that has no step, note or ticked box.
- Maureen worries at 5 biscuits or fewer, unless she has just been paid.

### Saving

These are only tested:

- The game is saved in your browser, half-filled forms and all, and every tab plays the same game. If a tab has slept through another's changes, its next move or tick only brings it up to date. The compiler does check that every save goes through the function that tests this.
- A save is replayed by today's rules, so one from an older version may go differently. A note that's no longer true is dropped, and a field that the game doesn't know is skipped with no notice.
- If a save can't be read, the page says so, and keeps that in view until you next change the game. It opens case 1, or a tab that was open already keeps its game. The old text stays in the browser, under "kindly-resend-page-two.unread" once you play on.
- The best scores are rescued from such a save if its text is whole and their whole list can be read. No career or case is. It's proved that each rescued score is then kept, unless there's a better one.

### The page

These are only tested, in a sample of cases and sizes of window:

- A double click, or a key that's pressed twice, makes one move.
- From 320 wide up, the page fits the screen at every moment of a win, and no button is cut off. At 1280 by 720 the whole pinboard and its legend are in view, and the picture of the room shrinks to make way.
- A career's end, won or lost, is brought into view when it comes and after a reload, wherever you had scrolled to. On a phone you can then scroll up to the last reply.
- In both layouts of the pinboard, a string stays clear of every card but its own two, doesn't run together with another, and doesn't start on another's arrowhead. Its badge is in full view, and no other string touches that. The board checks this as it lays each string, and would panic if it found no room. slow/every_case.sh shows that every case has room.

## Limits and warnings

- If the browser can't save, the game goes on, but a reload goes back to the last save, biscuits and all.
- A hand-edited save can be read and then panic a view, if it has a score of -2^63 beside another score, or a page two that encloses No. 2^63-1.
- A save holds a case's number and not its rules, so a change to the generator or the planner can scramble games in progress. The tests pin 50 whole cases as a warning, and slow/every_case.sh pins them all.
- **Changing a case's rules can leave a saved career stuck.** Its save holds what was eaten, so that no change of rules can put a biscuit back, and whether its case is won. If the moves no longer agree with that, the career can neither go on nor be restarted.

## The code

| In site/src | What's there |
|-|-|
| rules/ | The game, with no page in it, and most of the claims, whose terms are in regulations.stet and history.stet. Start with review.stet and moves.stet |
| words/ | Sentences about the rules, and the jokes |
| saving.stet | The save, and the one way to change it |
| game.stet | The state, which is replayed from the saved steps |
| actions.stet | What the player can do |
| printer.stet | The busy line, which blocks a double click |
| scrolling.stet | What's brought into view, and which ending gets the keyboard |
| app.stet, views/ | The page, with its fax, pinboard, folder, endings and dialogs |
| scene/ | The room, and the paper on its floor |
| geometry.stet | Points, for the pinboard and the floor |

A file's tests are beside it, under the same name. Those that span several files are named for their subject: answering, biscuits, fading, layout, maureen, page_two and playthrough. They share helpers.tests, and rules/rule_helpers.tests has the helpers that need no page. test/winning.py measures a win while its animation plays.

Many tests play at random, and compare the game with a model. Such models, and the spec functions that the claims use, are independent on purpose, so don't merge one with the code that it checks.

The page uses Stet's look, icons, tabs and dialogs. It leaves extra/data_table, since that opts out of a safety check (markup.attribute_text) and package.stet forbids it, so the scores are a plain table. It leaves extra/zoomable and extra/panes, since the pictures are drawn to fit. It leaves toasts, since every reply belongs on the fax, and the notice of an unreadable save has to stay.
