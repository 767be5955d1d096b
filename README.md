# Enough Cover

Enough Cover is a vacation planner for one workplace. It lets people take leave without leaving a team short.

Managers set up teams, which may overlap, and say how many of each have to be present on weekdays. They also say when the workplace is closed, and which weekdays each person works. As an employee picks dates, the app checks them against their allowance and everyone's approved leave. It names any team that would fall short, and suggests the nearest dates that work. A manager sees who would be left, and approves or declines. NOTES.md has the rules in full.

## Trying it
You need Stet, and Node 22.15 or later. This starts an empty workplace, which is saved in the folder data/:

    ADMIN_EMAIL=you@example.com ADMIN_PASSWORD=a-long-password stet run

The steps below use July 2027. If that has passed, take any Monday to Friday that's a few weeks away.

1. **Sign in.** Open http://127.0.0.1:8080, and use that address and password. You're the first manager, and are called "Manager".
2. **Invite Ann.** On People, press Invite. Enter Ann, ann@example.com, and 20 days in both fields, and press "Send invitation".
3. **Accept as Ann.** `stet run` prints each email in place of sending it. Open the link from hers in a private window, set a password, and sign in there as ann@example.com.
4. **Make a team.** As the manager, go to Teams and press "New team". Call it Front desk, add Ann and Manager as its members, leave the minimum at 1, and press "Add team".
5. **Take a week off yourself.** On "My leave", enter July 12 and July 16 as the first and last day, and press "Send request". Then go to Requests, and press Approve.
6. **See the team fall short.** As Ann, enter the same two days on "My leave". The app says "Front desk would be short on Jul 12–16. It needs 1, and would be down to 0." It suggests Jul 5–9 and Jul 19–23.
7. **Take a suggestion.** Press Jul 19–23. The app says "Every team keeps its minimum." Press "Send request".
8. **Approve it.** As the manager, go to Requests and press Approve. Ann's screen now says "15 days left of 20 in 2027". Page on to July in "Who's away" to see both weeks.

## Limits
- The app keeps no history of teams. Charts draw past days with today's teams, so they don't count who was present on those days, and someone who has left isn't on them.
- Last year's balances can't be seen from January 1. Unused days don't carry over by themselves, so note the balances first if you mean to add them to the new year's allowances.
- "Let back in" restores a former manager's role. Any manager can demote or remove another, so demote them before they leave, or once they're back, if you don't want that.
- Days that were trimmed from a request aren't added back when its owner's week changes. Someone who works Monday to Wednesday and asks for a whole week gets those three days. If they later work Thursdays, they have to ask for that day too.

## What's proved, and what's only tested
`stet prove --thorough` checks the proofs, which cover every input. `stet test --thorough --scripts` runs the tests, and needs Python 3.9 as well as Node.

The proofs are about the server, in calls that don't panic. They take as given who is signed in, who is a manager, and the date and time. Below, someone's *working days* are the weekdays that they work, apart from closed ones, and leave is *granted* when it's approved or put back.

### No change can break these rules
They're proved of every change that the server can save, and are checked on each one too.
- **Cover.** Granting leave never takes one of its owner's teams below its minimum on one of their working days. A change to a team, a closure or a week still can. Nobody who is marked as having left is in a team.
- **Allowances.** Granting leave, or changing a closure or a week, never takes anyone over their allowance. No allowance is cut below what's approved for this year or a later one.
- **Days off.** Someone is away on just the days of their approved requests, and no day is in two of them. A request's dates are fixed once it's answered, and one that was withdrawn or declined never changes again.
- **The past.** Leave isn't granted after its first day, or canceled from that day on. No closure or week changes whether a past day was someone's working day. Once there's a request, a new time zone can't turn the date back.
- **Who acts.** Only a manager answers a request, or changes a team, an allowance, a closure, a week or the time zone. Only its owner makes, moves or withdraws a request, and only they or a manager cancel it.
- **Putting back.** Canceled leave comes back only within 7 days. An employee can put back only their own, only if they were the last to cancel it, and only if, by the server's clock, no manager has since turned down any of its dates for them.

### These answers are proved right
- **Balances.** A balance is the allowance less the working days of that year's approved leave. Granting leave lowers it, and canceling raises it, by just what those dates cost by then.
- **Short teams.** For dates that can be planned, the check names each of the person's teams that would fall short.
- **Suggestions.** Each one has as many working days as was wanted, begins and ends on one, and passes the check, since each is put through it. If the wanted dates can be planned, and earlier or later ones like that would pass, a suggestion on that side is at least as near.
- **Approving.** It goes through exactly when the request is waiting, has the dates that the manager saw, lies between today and the end of next year, has a working day, overlaps none of its owner's leave, fits the allowance and has cover.
- **Canceling.** It goes through exactly when the leave is approved, starts after today, and is canceled by its owner or a manager from a screen that's up to date.
- **Putting back.** It goes through exactly when the rules above allow it, the screen is up to date, the dates overlap no waiting request of its owner's, and anyone who is putting back their own is under the daily limit. It restores the same dates, and changes no other request or leave. It adds one step to the history, as canceling does.
- **Invitations.** When a request is ready to approve, a manager is warned of just those teams that would be short without the people who haven't accepted their invitations. The People list loads even while invitations are being sent or withdrawn.
- **Weeks and closures.** Setting a week changes only that person's days, from the chosen day on. Ending a closure early changes only its last day, to the earlier one that was chosen.

### Privacy is proved too
- A saved allowance or request, or the whole of someone's leave or weeks, is given only to its owner or a manager. The compiler holds all code to that, even code that's added later, apart from the few functions that src/main.stet lists.
- No reply or refusal that an employee gets depends on a colleague's requests, allowance, leave or weeks, apart from a teammate's approved leave and weeks from this week on. This is proved of the thirteen calls that give an employee saved data today. It doesn't cover mail, timing, panics, a new request's id or what a call saves.
- An employee's screen for a request doesn't depend on anyone's email address, or on who has accepted an invitation.

Teammates see each other's days off, so one who adds those up and knows the allowance can still work out a balance.

### The rest is only tested
- **What the proofs start from** is tested: signing in, that managers' calls refuse everyone else, that everyone has an allowance and starts on Monday to Friday, that removing someone marks them as having left, who has accepted an invitation, the count toward the daily limit, and noticing that leave was put back since a screen was drawn.
- **What people are shown** is tested: the page, the passing of each proved answer to it, and all of the wording. So are the days, numbers and names in a refusal or a warning, the suggestion on the same weekday, the warnings about other requests and short stretches, which teams and buttons someone is offered, and that no other reply to an employee has an email address. That a chart counts no past day is checked on every call.
- **What's accepted** is tested for asking, and for closures, weeks and time zones.
- **Mail** is tested, including who gets it and in what order.

The tests compare the server with a plain model, and include old screens, decisions that race, lost replies and crashes. src/example.tests follows the steps above. test/large_workplace.py times the built server with about 300 employees and 2,000 waiting requests.

## Reading the code
The server is in src/, the page is in site/, and share/ has the dates and weeks that both use. While you work on it, `stet run --watch` serves it at http://127.0.0.1:8081 and follows your edits.
- Start at src/state.stet and src/rules.stet for the data and its rules, and at src/access.stet for who may see what.
- src/calendar.stet works out someone's working days, and src/checks.stet decides whether dates pass.
- src/requests.stet asks for leave, and src/decisions.stet approves it, cancels it and puts it back.
- src/inbox.stet and src/review.stet describe requests, and src/notices.stet sends the mail about them.
- src/guarantees.stet, src/privacy.stet, src/valid.stet, src/warnings.stet, src/working_days.stet and src/cover_lemmas.stet hold only proofs.
- Each feature's tests are beside it, and src/office.tests has the helpers that their scenes share.

The page uses Stet's look, data table, dialogs, menus, tabs, toasts, tooltips and comboboxes. The wall chart doesn't use extra/data_table, since it's a drawing whose bars run across cells, with nothing to sort, filter or page. Nor does the Closures screen, which is a list in date order, like someone's own requests. The day picker is our own, since this copy of Stet has none.

## Putting it online
Stet's pages are experimental, and `stet doc KNOWN.pages` lists their known bugs.

For a hosting service, run `stet release --verify --target x86_64-linux-gnu` and then `stet deploy docker`, which adds a Dockerfile and out/backup. Ship everything in out/, and give it these settings. `stet doc DEPLOY BACKUPS` has the rest.
- HOST=0.0.0.0 serves other machines, and PORT is 8080 by default. HOSTS lists the names that people call it by, separated by commas, such as notes.example.com or a router's nas.lan or nas.fritz.box. The server refuses any other, apart from an address or a local name such as localhost.
- STET_BEHIND_PROXY=https says that a proxy in front of it handles TLS. With no proxy, as on a local network, set it to `none`. Passwords and cookies then travel unencrypted.
- DATA is the folder that it saves in, which has to be on a disk that lasts. After the first start, set DATA_THERE=1, so that it won't start empty if that disk is missing. Back it up with `out/backup --from FOLDER --to NEW_FOLDER`, and never with cp. Once a closure or a week has been saved, a release from before those won't open the folder. Nor will one from before mail was kept in order, while any is waiting its turn.
- ADMIN_EMAIL and ADMIN_PASSWORD add the first manager. Use an address that's yours, since its mail can reset the password. Starting with a new address adds another manager, which is the way back in if none can sign in.
- SMTP is the mail relay's HOST:PORT, and SMTP_LOGIN is user:password@HOST if it needs a login. MAIL_FROM is the sender's address, and SITE_URL is where a mail's links lead. Nobody can be invited until these are set. With SMTP=log, the server prints each email in place of sending it.
