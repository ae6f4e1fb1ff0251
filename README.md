# Kindly Resend Page Two

A puzzle game in a web page. Head office has deleted your branch, and you have to prove by fax that it still exists. Each department wants another's certificate first, the certificates fade, and they contradict each other.

    stet run --watch    # serves it at http://127.0.0.1:8080
    stet test           # needs Node 22.15 or later, and Chromium
    stet release        # writes the site to site/dist

It's written in Stet, whose pages are experimental. It has been tried only in Chromium.

## How to play

Get a Payslip out of Payroll in as few days as you can. Choose a department on the pinboard to see its form. Each day you can fax a form, befriend a clerk, have the branch reclassified, or wait. If you're stuck, ask for page two, which takes no time and shows the next three steps.

Case 1 is written by hand. Cases 4000 to 8999 are generated, and the first digit is the number of departments. A number always gives the same case, so you can pass one to a friend. The game is saved in your browser.

## The rules

From the brief:

1. Every rejection names a requirement that your submission really failed.
2. A certificate is valid for its stated number of days.
3. Clerks compare only declarations that reached their department.
4. Each generated bureaucracy includes a workable route to reinstatement.

Where the brief is silent:

- A certificate's days begin the day after it's issued. It can be used any number of times, and getting another doesn't cancel it. A week has five days.
- A declaration reaches a department on the form, on an enclosed certificate, or on a carbon copy. A copy fades with its certificate, and doesn't count as an approval. A rejected form isn't kept.
- A rejection lists every unmet requirement, but only one contradiction.
- An answer that a department insists on is secret until a rejection or its clerk reveals it. Restarting a case keeps those notes.
- You have one friend and one classification at a time. Anything but an office must give one fixed answer, and loses one weekday, though not the day on which it's accepted.
- Days left and ink count from the date that's shown. A finished game stands at the day of reinstatement, so the winning fax ages no certificate, and the Payslip has all of its days left.
- There's no way to lose. The "official procedure" is the route that came with the case, and may not be the shortest.

## What's proved

The claims are in site/src/rules, and regulations.stet says what their terms mean. They hold for any bureaucracy, branch and form, in calls that return.

- **Rejections are honest.** A rejection has at least one reason. Each is a requirement that applied to you that day and that your form failed. A form that fails none is approved, and only Payroll's approval reinstates you. Putting the reasons into English and onto the fax is only tested.
- **Certificates last as stated.** A clerk accepts one on each of its stated days and on no other. It states the department's usual days, or three more from a friend with extra ink, and no move alters or withdraws it.
- **Winning ages nothing.** A finished game's date is the date on its Payslip, and the winning move leaves every earlier certificate with the days that it had. That the page draws them as of that date, ink included, is only tested.
- **Clerks know only what reached them.** Both halves of a contradiction were on the form, on a valid enclosure, or on a valid carbon copy sent to that department. No form is approved with a contradiction among those.
- **Every case has a route.** A case can't exist unless its route, replayed by the same code as your moves, ends in reinstatement. That holds because the route is checked each time a case is made. The search for it isn't proved, and if 1,000 drafts all failed, you'd get case 1.

## What's only tested

- None of the 5,000 generated cases falls back on case 1. Each has circular demands, a contradiction, and a route that uses a friend and a classification. The tests try 50 of them, and slow/every_case.sh tries them all.
- The page has a control for each move in a route. Case 1 and five generated cases are played to the end through the page.
- Page two finds a way on from wherever you've got to. That's tried after random play in six cases.
- Days left on the fax and the cards, and the ink on the fax and the floor, agree with the date on the page. That's read back after every move of cases drawn at random, up to and including the win.
- What the page shows: the letters, forms, pinboard, certificates' bars, fading ink and final figures. So are saving, two tabs, double clicks and a phone's width.

The pictures were checked by eye. No test listens to the sound.

## The code

| In site/src | What's there |
|-|-|
| rules/ | The game, with no page in it. Start with review.stet and moves.stet |
| words/ | Sentences about the rules, and the jokes |
| game.stet | The state, which is replayed from the saved steps |
| views/ | The fax, the pinboard, the folder and the dialogs |
| scene/ | The room, and the paper on its floor |

A save holds a case's number and not its rules, so a change to the generator or the planner can scramble games in progress. Tests pin cases 4134 and 6001 as a warning.

The page uses Stet's look, icons, tabs and dialogs. It leaves extra/data_table, since the certificates' bars are a timeline with nothing to sort or filter. It leaves extra/zoomable and extra/panes, since the pictures are drawn to fit, and toasts, since every reply belongs on the fax.
