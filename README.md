# Kindly Resend Page Two

A puzzle game in a web page. Head office has deleted your branch, and you have to prove by fax that it still exists. Each department wants another's certificate first, the certificates fade, and they contradict each other.

    stet run --watch    # serves it at http://127.0.0.1:8080
    stet test --scripts # needs Node 22.15 or later, Python 3 and Chromium
    stet release        # writes the site to site/dist

It's written in Stet, whose pages are experimental. It has been tried only in Chromium.

## How to play

Get a Payslip out of Payroll in as few days as you can. Choose a department on the pinboard to see its form. Each day you can fax a form, befriend a clerk, have the branch reclassified, or wait. Maureen pencils her opinion of a form before you fax it. If you're stuck, ask for page two, which takes no time and shows the next three steps.

Case 1 is written by hand. Cases 4000 to 8999 are generated, and the first digit is the number of departments. A number always gives the same case, so you can pass one to a friend. The game is saved in your browser, half-filled forms and all.

For a longer game, "New case" offers a career: five cases on one tin of biscuits, which the unpaid staff eat as the days go by. If it runs out, they go home.

## The rules

From the brief:

1. Every rejection names a requirement that your submission really failed.
2. A certificate is valid for its stated number of days.
3. Clerks compare only declarations that reached their department.
4. Each generated bureaucracy includes a workable route to reinstatement.

Where the brief is silent:

- A certificate's days begin the day after it's issued. It can be used any number of times, and getting another doesn't cancel it. A week has five days.
- A declaration reaches a department on the form, on an enclosed certificate, or on a carbon copy. A copy fades with its certificate, and doesn't count as an approval. A rejected form isn't kept.
- A contradiction counts only if at least one half is on the form or a valid enclosure. The other may be there too, or on a valid carbon copy. Two copies that disagree only with each other reject nothing, and are never the contradiction that's named. Page two goes by the same rule.
- A rejection lists every unmet requirement, but only one contradiction.
- An answer is yours once you click it, even if it's ticked already, or once you fax its form, whether that's approved or rejected. It then stands until you change it or restart the case. Only an answer that you've neither clicked nor faxed follows your classification. A rejection changes nothing that you've filled in.
- A chosen enclosure, or "Enclose nothing", stands through other moves, a reload and newer certificates, until you change it or that department approves a form. Clicking a box that's ticked already chooses it. After an approval, or once the chosen certificate has faded, the box holds the newest that's needed, as an untouched one does.
- An answer that a department insists on is secret until a rejection or its clerk reveals it. Restarting a case keeps those notes. Page two may tell you to give that answer while it's still secret, but doesn't say that it's insisted on.
- A friend who loses the copy, or uses darker ink, does so only for new certificates.
- You have one friend and one classification at a time. Anything but an office must give one fixed answer, and loses one weekday, though not the day on which it's accepted.
- Days left and ink count from the date that's shown. A finished game stands at the day of reinstatement, so the winning fax ages no certificate, and the Payslip has all of its days left.
- A rejection goes on saying what was true on its own day.
- Page two always has a way on. It keeps to the route that it last gave you, or to the official one if you're on that, unless it finds one that pays sooner. Its route may not be the shortest, and after a muddle it may be to wait until everything has faded and start again. The owner accepts that fresh start.
- A saved game is replayed by today's rules, so one from an older version may go differently. A note that's no longer true is dropped.
- If a save can't be read, the page says so, and keeps that in view until you next change the game. It opens case 1, or a tab that was open already keeps its game. The best scores are kept if the save's text is whole and their list can be read. Nothing more is recovered: not a career, a case, part of a list of scores, or anything from a text that's cut short. The old text stays in the browser, under "kindly-resend-page-two.unread" once you play on. A field that the game doesn't know is skipped, with no notice.
- On the pinboard, in both layouts, a string stays clear of every card but its own two. Its badge is in full view, and no other string touches that. No string starts on another's arrowhead. Every case's board has room for all of this, so no rule gives way on any of them.
- All tabs play one game. If a tab has slept through another's changes, its next move or tick only brings it up to date.
- A single case has no tin, and no way to lose. The "official procedure" is the route that came with the case, and needn't be the shortest. The ending says whether you matched or beat it, and nothing in the game may suggest that it can't be beaten.
- From 320 wide up, the page fits the screen at every moment of a win, and no button is cut off.
- At 1280 by 720 the whole pinboard and its legend are in view. The picture of the room shrinks to make way for it.

Maureen's opinion:

- Just above the Fax button, on every form, Maureen pencils the mistakes that a clerk would name if it were faxed today, in a rejection's words and order. She never objects to a form that would be approved, and each mistake that she names is real.
- She knows only what you do. She says nothing of an insisted answer until it's in your notes, so a form in which she can't see anything wrong can still bounce for that, and only for that.
- Her reading changes nothing: no tick, fax, note, date or biscuit. A form that she objects to is sent as any other is.

In a career:

- Careers are numbered 0 to 999. Career 253 is cases 4253, 5253, 6253, 7253 and 8253, in that order, and each starts from day 1 with no notes. Every career can be won.
- Head Office sends 20 biscuits as each case opens, and leftovers carry on. Every day that's used or lost eats one, including the day of the winning fax.
- The tin holds exactly what was sent less what was eaten, and never less than nothing. No restart, reload, other tab or single case puts a biscuit back, or eats one twice.
- Page two costs 4, and needs 5 in the tin. Its advice takes no account of the tin, and never suggests a restart. Its sheet says what its whole route would eat from that day, not counting the 4.
- A restart keeps your notes, and neither costs nor brings biscuits. A case that's won can't be retried or restarted.
- A move that empties the tin and doesn't get you paid loses the career. Its reply is printed and the date moves on. Winning on the last biscuit counts. A career that's over takes no more moves, page twos or restarts.
- When a career ends, won or lost, its end is brought into view, as it is after a reload, wherever you had scrolled to. On a phone the last reply is then above it, and you can scroll up to that.
- The end lists what was eaten in each case reached. Winning all five scores the biscuits left. "New case" lists each career's best score, highest first and ties by the lower number, and nothing lowers or removes one.
- Opening a single case puts an unfinished career aside, to be resumed as it stood. Nothing carries from one to the other. A career that's over isn't kept, though its score is.
- Starting a career shreds an unfinished one, even of the same number, and starting or resuming one shreds a single case. "New case" says which beforehand. It doesn't warn of a single case that's won, or that has no step, note or ticked box.
- Maureen worries at 5 biscuits or fewer, unless she has just been paid.

## What's proved

These hold for any bureaucracy, branch and form, unless the code panics or never finishes. The claims are mostly in site/src/rules, where regulations.stet and history.stet define their terms.

They share one gap: the proofs cover the rules, and not the page around them. Passing each click to the right rule just once, with the right case, day and notes, is only tested. So are saving, the English, and everything that's drawn.

Forms and certificates:

- **Rejections are honest and complete.** Each reason is a requirement that applied to you that day and that your form failed. Every such requirement is listed, except that only one contradiction is. A form that fails none is approved, and only Payroll's approval reinstates you.
- **A rejection stays true of its day.** It's dated the day that you sent the form, and has that day's reasons. If it says when a certificate ran out, that day is right. No move alters an earlier sheet.
- **Clerks know only what reached them, and blame you only for what you sent.** One half of a contradiction was on your form or a valid enclosure. The other was too, or was on a valid carbon copy sent to that department. No form is approved with such a contradiction.
- **You fax what you chose.** An answer that you've clicked or faxed stands through every move, whatever your classification, until you click another or restart. An enclosure that you've chosen stands until you change it, it fades, or that department approves a form. Changing one box changes no other, a rejection changes none of your choices, and a faded certificate is never enclosed. What the other boxes hold is only tested.
- **Certificates last as stated.** A clerk accepts one on each of its stated days and on no other. It states the department's usual days, or three more from a friend with extra ink. No move alters or withdraws it.
- **Ink is faded exactly when no days are left.** It's full until its first day is over, at least half strength while it's valid, and at most a fifth after that.
- **Secrets wait to be revealed.** Your notes gain an insisted answer exactly when a rejection names it or you befriend that department's clerk. A loophole or a favour is worded the same whichever answer is the secret one. Page two may still tell you to give that answer.
- **Maureen is never wrong about a mistake, and tells no secret.** She names none in a form that would be approved. She finds what a clerk would, except for insisted answers that aren't in your notes, so a form that she passes can still bounce. She names the same mistakes whatever those answers are. That the rejection then has the same order, and picks the same contradiction, is only tested.

Moves and routes:

- **A move does only what it says.** Your friend or classification changes only when you choose one, and to the one that you chose. Until you win, a move takes you to the next day that your classification doesn't lose. The game is always the result of your moves, played in order from day 1.
- **Winning ages nothing.** A finished game's date is the date on its Payslip, and every earlier certificate keeps the days that it had.
- **Every case has a route.** This is checked each time a case is made, by playing its route under the same rules as your moves. That the search finds one is only tested, and it would panic if 1,000 drafts all failed.
- **Page two has a way on from anywhere.** After any moves short of winning, its route ends in reinstatement. The route may be long, and in a career the tin may run out first. What its search finds is checked on every call, and the fresh start that it falls back on is proved to work.
- **Page two doesn't lead you in circles.** If you've made only the moves that it last gave, asking again gives the rest of that route, or one that pays sooner. If you're on the official route, as you are on day 1, it pays no later than that.
- **Page two's sheet matches its route.** It has the next three moves, or all if there are fewer, and counts the days that the whole route takes from there.

Careers:

- **The tin holds what was sent less what was eaten,** and never less than nothing. Going on to the next case needs a win, and brings 20 biscuits and a blank case. Nothing that's saved puts a biscuit back, short of starting another career. If the browser can't save, a reload does go back to the last save.
- **Each thing costs what it says.** A move eats one biscuit for each day that it uses or loses, the winning day included, until the tin is empty. Page two eats 4, and is refused with fewer than 5. Restarts and ticked boxes eat nothing.
- **A career is lost exactly when the tin is empty and the case isn't won.** A career that's over, or its case once that's won, takes no more moves, page twos or restarts.
- **A single case doesn't touch a career.** Opening one puts an unfinished career aside, nothing done there changes it, and resuming brings it back as it stood. A single case refuses no move or page two.
- **No play lowers or removes a score.** Winning all five cases records the biscuits left, unless that career has a better score, and nothing else changes one. The list has every career won, highest first and ties by the lower number. Scores that are rescued from a save that can't be read are all kept, unless there's a better one for that career. Reading them from its text is only tested.

## What's only tested

- Each of the 5,000 generated cases is found within 1,000 drafts. Each has circular demands, a contradiction, and a route that uses a friend and a classification, and has the rules and route that are pinned for it. The tests try 50 of them, and slow/every_case.sh tries them all.
- Every career can be won, by following the official procedure, the longest of which takes 17 days. The tests try six careers, and slow/every_case.sh tries all 1,000.
- Careers played at random agree with a model that takes biscuits out of a tin one at a time. Career 253 is won, lost, restarted and resumed through the page, and the warnings, the scores, the tin in each room and Maureen's worry are read back.
- A click on an answer counts even if it's ticked already, and answers outlast a reload. In six games at random, every form is read back after each click, move, reload and restart, and compared with a model.
- Maureen's opinion is read back in case 4253, as boxes are ticked and days pass. In eight cases drawn at random, each form is ticked at random and faxed, and the reply is compared with what she said. Reading every form leaves the save as it was, and the compiler does check that a view changes nothing as it's drawn.
- No win makes the page wider than the screen. test/winning.py measures that all through the stamp's fall, for three kinds of win at eight widths from 320 up, and taps "Next case" on four phones.
- No button is cut off. Both dialogs, the desk and each ending are measured at twelve widths from 320 up, with a touch screen and without.
- A career's end is in view once it's won or lost, and after a reload from the top, middle or foot of the page. That's measured in four sizes of window.
- The board of eight fits at 1280 by 720. That's measured in three single cases and one career.
- No string passes under a card that it doesn't join, each badge is in full view on just its own string, no two strings run together, and none starts on another's arrowhead. The board checks this as it lays each string, and would panic if it found no room. The tests measure it again for every pair of cards, and in cases drawn at random, and slow/every_case.sh does so in every case. Four cases are measured in the page at four widths, and the arrowheads of three at two.
- The page has a control for each move in a route. Case 1 and five generated cases are played to the end through the page.
- Each line of page two can be followed with the page's controls, and none is rejected. That's tried after random play in cases drawn at random. slow/every_case.sh follows it from day 1 in every case, asking after each move and after every three, and case 8435 is won that way through the page.
- If any fax would win today, page two says to send one. That's compared with a model that tries every way to fill in a form, in cases drawn at random, and in all of them by slow/every_case.sh.
- Page two also keeps its route when you've made other moves that came to the same thing. That's tried in one case.
- Days left on the fax and the cards, and the ink on the fax and the floor, agree with the date on the page. That's read back after every move of cases drawn at random, up to and including the win, and compared with figures that the test works out for itself.
- No printed line is ever reworded. That's read back after each of 30 random moves in three cases.
- What the page shows: the letters, forms, pinboard, certificates' bars, fading ink and final figures. So are saving, two tabs, double clicks, keys pressed twice and a phone's width.
- A save that can't be read is reported, and its scores are kept. That's tried with odd values in each field and with texts cut short, found as the page opens, from another tab and by a tab that has slept.
- A tab changes the saved game only if that's the one that it shows. The compiler does check that every save goes through the function that tests this.

The pictures were checked by eye. No test listens to the sound.

## The code

| In site/src | What's there |
|-|-|
| rules/ | The game, with no page in it. Start with review.stet and moves.stet, and then career.stet and saved.stet |
| words/ | Sentences about the rules, and the jokes |
| game.stet | The state, which is replayed from the saved steps |
| views/ | The fax, the pinboard, the folder and the dialogs |
| scene/ | The room, and the paper on its floor |

A save holds a case's number and not its rules, so a change to the generator or the planner can scramble games in progress. The tests pin 50 whole cases as a warning, and slow/every_case.sh pins them all.

A career's save also holds what was eaten in each case, so that no change of rules can put a biscuit back. But **changing a case's rules can leave a saved career stuck.** The save says whether its case is won, and if its moves no longer agree, the career can neither go on nor be restarted.

The page uses Stet's look, icons, tabs and dialogs. It leaves extra/data_table, since importing that makes the page opt out of a safety check (markup.attribute_text), even with rows of our own, and package.stet forbids that opt-out. So the scores are a plain table. It leaves extra/zoomable and extra/panes, since the pictures are drawn to fit, and toasts, since every reply belongs on the fax, and the notice of an unreadable save has to stay until the game is changed.
