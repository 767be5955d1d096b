# Enough Cover

A vacation planner for one workplace. Managers set up overlapping teams, each with a minimum present on weekdays, and say when the workplace is closed and which weekdays each person works. As an employee picks dates, the app checks them against approved leave and their allowance, names any team that would fall short, and suggests the nearest dates that work. A manager sees who would be left, is warned if that rests on someone who hasn't accepted their invitation, and approves or declines. Leave that was canceled by mistake can be put back for 7 days, and a closure that has begun can be ended early. NOTES.md has the rules and any open questions.

The app keeps no history of teams. Charts draw past days with today's teams, so they don't count who was present on those days, and someone who has left isn't on them.

    ADMIN_EMAIL=you@example.com ADMIN_PASSWORD=a-long-password stet run --watch

Open http://127.0.0.1:8081, and sign in with those, as the first manager. Invite everyone else from the People screen. `stet run` prints each email, with its link, in place of sending it, and so does a built server that's given SMTP=log. Any manager can demote or remove another. `stet run --watch` and `stet test` need Node 22.15 or later, and `stet test --scripts` needs Python 3.9 too.

## What's proved, and what's only tested
Someone's *working days* are the weekdays that they work, apart from closed ones. The proofs take three things as given, which are only tested: who is signed in, who is a manager, and the date and time.

### Proved of every change
These are in `State.rules`, and are checked on every change too.
- Approving leave or putting it back never takes any of the person's teams below its minimum on one of their working days, counting only those who work that day. A change to a team, a closure or a week still can (NOTES.md).
- Nobody who is marked as having left is in a team. That removing someone marks them so is only tested.
- Someone is away on just the days of their approved requests, and no day is in two of them.
- Approving leave or putting it back never takes someone over their allowance, and no allowance is cut below what's approved for this year or a later one.
- No closure or week takes anyone over their allowance, in any year.
- No closure or week changes whether a day before today is someone's working day. Withdrawing an invitation does remove that person's weeks, but they have no leave.
- Only a manager approves or declines a waiting request, or changes a team, an allowance, a closure, a week or the time zone. Only its owner makes, moves or withdraws a request, and only they or a manager cancel it.
- Canceled leave is put back only by a manager, or by its owner if its history has them as the last to cancel it, and only within 7 days of that canceling. A request that was withdrawn or declined never changes again.
- An employee doesn't put back leave if, by the times in their requests' histories, a manager has declined or canceled any of its dates for them since it was last canceled.
- A request isn't approved or put back after its first day, or canceled from that day on, and its dates are fixed once it's answered. Once there's a request, a new time zone can't turn the date back.

The rules on who is in a team and who is away are also proved of a new workplace. What an earlier release saved is checked against them when this one first starts.

### Proved of the functions that do the work
These are about what the server works out, in calls that don't panic. Passing a balance, a cost, a check's findings or the suggestions on to a screen is only tested.
- A balance is the allowance less one day for each working day of approved leave in that year. It's worked out from the closures and weeks as they're saved, whatever order that was done in. An allowance gives its first number of days in the year that it was set, and its second in each later year.
- Setting someone's week gives them that week from the chosen day on, and changes no earlier day and nobody else's. That everyone starts on Monday to Friday is only tested.
- Ending a closure early gives it the chosen last day, which is earlier than the one it had. It keeps its name and first day, and no other closure changes.
- For dates that can be planned, the check names each of the person's teams that would fall short. The days and numbers that it gives for a team, and its wording, are only tested.
- A manager's approval goes through exactly when the request is waiting, has the dates that they saw, has a working day, lies between today and the end of next year, overlaps none of its owner's approved leave, fits the allowance and has cover. It lowers the balance by just what those dates cost by then. A change in the cost or the warnings since the manager looked doesn't stop it.
- Canceling goes through exactly when the leave is approved, starts after today, and the caller is its owner or a manager, with a screen that's up to date. It always finds the leave to remove, raises the balance by just what those dates cost by then, and adds who canceled and when to the history.
- Putting back goes through exactly when all of these hold:
  - The leave was last canceled under 7 days ago, is still canceled, and its first day hasn't passed.
  - The caller is a manager, or is its owner and was the last to cancel it. Their screen is up to date.
  - The caller is a manager, or no manager has since declined or canceled another of their requests that shares a date with it.
  - It fits the allowance, has cover, and overlaps none of its owner's approved leave or waiting requests.
  - If it's the caller's own leave, they're under the daily limit on asking. Counting toward that is only tested.
- Leave that's put back has just the dates that were approved, and lowers the balance by just what they cost by then. Its history keeps every step and note, and gains one. No other request or leave changes.
- Each suggestion has as many working days as was wanted, begins and ends on one, and passes the check, since each is put through it. If earlier dates like that would pass, an earlier suggestion is at least as near, and the same goes for later ones. Wanted dates that have passed, are too far off or have no working day get no suggestions.
- When a waiting request is ready to approve, the inbox and its own screen warn a manager of just those of its owner's teams that would be short, on one of its working days, without the members who haven't accepted their invitations. No other request has that warning, not even one that can be put back. Finding out who has accepted, and the names in the warning, are only tested.
- The People list is always given to a manager, even if invitations are sent or withdrawn while it's being read, and has everyone who was there throughout. The team picker offers nobody whose account wasn't found. That everyone has an allowance, which the first of those rests on, is only tested.

A screen is up to date if it has the request's dates and status, and the leave hasn't been put back since it was drawn. Noticing that it has been put back is only tested.

### Proved about privacy
- A saved allowance or request, or the whole of someone's leave or weeks, can be opened only for its owner or a manager. The compiler keeps queries from going around that, even ones that are added later. It lets only the calls that src/main.stet lists read a teammate's days off or weeks.
- Code that's acting for an employee can't find or count a colleague's requests. The compiler enforces that too, even for signing in and for calls that are added later. src/main.stet lists the code that may look: three calls for managers, the rules, and the test of who may get a mail.
- No reply or refusal that an employee gets depends on a colleague's requests, allowance, leave or weeks, apart from a teammate's approved leave and weeks from this week on. Those days off can be added up, so a teammate who knows the allowance may still work out a balance. This is proved of the thirteen calls in src/privacy.stet, which are all that give an employee saved data today. It doesn't cover mail, timing, panics, a new request's id (which shows when it was made) or what a call saves.
- An employee's screen for a request doesn't depend on anyone's email address, or on who has accepted an invitation. That no other reply to an employee has an address is only tested.

### Only tested
The rest is only tested. That includes signing in, that managers' exports refuse everyone else, which teams an employee is shown, that good dates can be asked for, which closures, new last days and weeks are accepted, the names in a refusal about allowances, the short stretches in the inbox, the suggestion on the same weekday, the warnings about other requests, the daily limit on asking, who is offered "Put it back", the addresses that a manager is shown, the advice when a time zone is refused, the email, who gets it and in what order, and all that the page shows. That a chart counts just the days from today on is checked on every call. The tests compare the server with a plain model, and have old screens, decisions that race, lost replies and crashes in them. test/large_workplace.py times the built server with 300 people and about 2,000 waiting requests, then with 30 closures and a third of those people part-time, and then with a team of 299 more who haven't accepted. It also has four callers load People while 300 invitations are sent and withdrawn.

## Reading the code
Start at src/state.stet and src/rules.stet, for the data and its rules, and src/access.stet, for who may see what. src/calendar.stet works out someone's working days, from what src/closures.stet and src/schedules.stet save. src/checks.stet decides whether dates pass, and src/decisions.stet approves them, cancels them and puts them back. src/directory.stet has what managers are shown from the accounts, and src/notices.stet sends each person's mail in order. src/valid.stet, src/guarantees.stet, src/working_days.stet, src/warnings.stet and src/privacy.stet hold only proofs. The page is in site/, and share/ has the dates and weeks that both sides use.

The page uses Stet's look, data table, dialogs, menus, tabs, toasts, tooltips and comboboxes. The wall chart doesn't use extra/data_table, since it's a drawing whose bars run across cells, with nothing to sort, filter or page. Nor does the Closures screen, which is a list in date order, like someone's own requests. The day picker is our own, since this copy of Stet has none.

## Putting it online
Stet's pages are experimental, and `stet doc KNOWN.pages` lists their known bugs.

For a hosting service, run `stet release --verify --target x86_64-linux-gnu` and then `stet deploy docker`, which adds a Dockerfile and out/backup. Ship everything in out/, and give it these settings. `stet doc DEPLOY BACKUPS` has the rest.
- HOST=0.0.0.0 serves other machines, and PORT is 8080 by default. HOSTS lists the names that people call it by, separated by commas, such as notes.example.com or a router's nas.lan or nas.fritz.box. The server refuses any other, apart from an address or a local name such as localhost.
- STET_BEHIND_PROXY=https says that a proxy in front of it handles TLS. With no proxy, as on a local network, set it to `none`. Passwords and cookies then travel unencrypted.
- DATA is the folder that it saves in, which has to be on a disk that lasts. After the first start, set DATA_THERE=1, so that it won't start empty if that disk is missing. Back it up with `out/backup --from FOLDER --to NEW_FOLDER`, and never with cp. Once a closure or a week has been saved, a release from before those won't open the folder. Nor will one from before mail was kept in order, while any is waiting its turn.
- ADMIN_EMAIL and ADMIN_PASSWORD add the first manager. Use an address that's yours, since its mail can reset the password. Starting with a new address adds another manager, which is the way back in if none can sign in.
- SMTP is the mail relay's HOST:PORT, and SMTP_LOGIN is user:password@HOST if it needs a login. MAIL_FROM is the sender's address, and SITE_URL is where a mail's links lead. Nobody can be invited until these are set.
