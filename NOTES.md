# Notes

## Open questions
None.

## Rules that must always hold

### Cover and cost
Someone's *working days* are the weekdays that they work, apart from closed ones.

1. Approving leave or putting it back never takes a team below its minimum on any of its owner's working days, even from an old screen, or when two managers approve at once. People count as cover only on their working days, and only while they still work here.
2. Only working days cost leave, one day each, from the allowance of the year that they fall in. A balance is always the allowance less the working days in approved leave, in whatever order things were done.
3. Nobody is charged twice for the same day.
4. No balance is negative. Nobody is given more leave than their allowance, no allowance is cut below what's been approved, and no change to a closure or a week takes anyone over theirs.
5. Canceling future leave returns exactly what it costs by then, to the years that it came from.
6. The past stays as it was. Leave isn't approved or put back once its first day has passed, or canceled once that day has come. A new time zone doesn't undo that. No change to a closure or a week alters the cost or the cover of a day that has passed.
7. Someone is away on just the days of their approved requests.
8. A manager approves the dates that they were shown. A request's dates can't change once it's been answered, and no closure or week changes them. Leave that's put back has just the dates that were approved.
9. No request that passes is shown to a manager without a warning if its cover rests on someone who hasn't accepted their invitation. That's in the inbox's "To answer" tab and on the request's own screen, and nowhere else.

### Who may see and do what
| | Sees | Does |
|-|-|-|
| A visitor | The sign-in form | Signs in, or resets their password |
| An employee | Their own balance, requests and week. Every closure. Their own teams, and who in them works or is away on each day from this week on | Asks for leave, moves or withdraws a request that's waiting, cancels their own future leave, and puts back what they canceled |
| A manager | Everyone's balances, requests, weeks and days off, and every team and closure | The same, and approves or declines requests, cancels anyone's future leave or puts it back, sets up teams, invites people, adds, removes and shortens closures, and sets allowances, weeks and the time zone |

10. A balance is visible only to its employee and to managers. So are a request and its notes.
11. Nothing that an employee is told depends on a colleague's requests, apart from the approved days off that they may see. Nor does it depend on a colleague's week, apart from the days that a teammate works from this week on.
12. An employee is never sent anyone else's email address.
13. Only a manager approves or declines a waiting request, or changes a team, an allowance, a closure or a week.
14. Nobody asks for leave in someone else's name, or moves someone else's request.
15. An employee puts back only their own leave, and only if they were the last to cancel it.
16. An employee never gets back, by themselves, dates that a manager has since declined or canceled for them.

### Mail
17. Nobody is sent an older email about leave after a newer one, even across outages and restarts.

## Other rules
- Nobody joins by themselves. A manager invites them, at an address that nobody else has or has been invited at. To correct an invitation's name, withdraw it and send another.
- Two people may share a name. So a manager is shown a person's email address, apart from their name, on each row of the inbox (on both of its tabs), on a request's own screen, and beside each person offered or chosen in the team picker.
- Someone who has left is taken off their teams, and their waiting requests are declined. Neither is undone if they return.
- A team is saved only with a name of its own, and a minimum from 1 up to its size.
- A change to a team, a closure or a week is saved even if it leaves a team short. Approved leave stands, and the inbox and the Teams screen name each team's first five short stretches, and count the rest. A stretch runs on over a weekend, but not over a closed day.
- A closure has a name of up to 60 characters, and lies between today and the end of next year. It's added with a weekday in it, and shares no day with another, not even a weekend. It can be removed until its first day has passed. No team needs cover on a closed day.
- Once a closure's first day has passed, and until its last has, managers are offered "End it early". The new last day is yesterday or later, and earlier than the one that's saved by then, whatever their screen showed. The closure keeps its name and first day, even if only a weekend is left.
- Everyone starts on Monday to Friday. A week has at least one weekday, and is set from a day between today and the end of next year. That replaces whatever was planned from that day on, so setting the week that's already in force drops those plans. If another manager has changed the person's week meanwhile, the first try is refused. Allowances don't change by themselves.
- When a closure or a week changes, requests keep their dates, and their cost follows at once, even to nothing. A waiting request with no working day can't be approved. A change that would take anyone over their allowance is refused, naming each such person and year, even if they've left. Nobody is emailed about any of this.
- A request holds all of its dates, even those that cost nothing, so its owner can't ask for others that overlap them.
- The day picker and the charts show closures by name, and the days that someone doesn't work, and neither is drawn as leave. "Who would be left" looks at the owner's working days, and lists only those who'd be working.
- On every chart, a day before today has no count, and no color for being at or below the minimum. A chart with such a day says why.
- A team's card says how many can be away on each weekday, by the weeks in force today. If that's the same all week, it says so once.
- Someone who hasn't accepted their invitation counts as cover, even once it has expired, since some staff never sign in. The Teams screen marks them "Invited".
- If a waiting request passes, but one of its owner's teams would be below its minimum on one of its working days without those people, managers are warned in the inbox and on the request's own screen. The warning names each such team, and those of its members who haven't accepted and who work on such a day. The request can still be approved. Employees see neither the warning nor the mark.
- Teammates see each other's days off by name, from this week on. They can add those up, so where all allowances are the same, that can give a balance away.
- A manager may approve their own leave. The same checks apply, and the request shows who approved it.
- An allowance is a number of whole days for this year, and another for each later year. Unused days don't carry over by themselves. The first manager starts with 25.
- "Today" is the date in the workplace's time zone, which is UTC until a manager sets it. Whether a day has passed goes by that, for closures and weeks too. Once anyone has asked for leave, a zone can't be chosen while the date there is earlier than today. The refusal says when to try again, or if the zone is now 24 hours or more behind, to choose one in between first.
- Leave is in whole days, from today to the end of next year.
- For now, leave that has begun can't be cut short. It begins on its first date, even if that's no longer a working day.
- A canceled request's own screen offers "Put it back" until 7 days of 24 hours have gone by since it was last canceled. The same request is then approved leave again, without going through the inbox, and its history gains a step. A manager can do that for someone who has left, too.
- Canceled leave holds no cover, allowance or dates. So putting it back is refused, with the reason, if its first day has passed, a team would be short, it's over the allowance, or it overlaps its owner's other leave or waiting requests. The button is still offered then. Leave with no working day left comes back at no cost, and nobody is warned if its cover rests on an invitation.
- An employee's putting back is also refused if, since that leave was last canceled, a manager has declined or canceled another of their requests that shares a date with it, even one that has since been put back. "Since" goes by the server's clock, and includes the same millisecond. The button is still offered, and a manager can still put the leave back.
- Canceling or putting back from an old screen is refused once if the leave has been canceled and put back since, so that a late press doesn't undo a newer one.
- A request that waits holds no cover and costs nothing, but its owner can't ask for the same days again. It expires if its first day passes unanswered.
- Each person can make or move requests, or put back their own leave, 600 times in 24 hours. A move shows in the request's history.
- Dates that would leave a team short can still be asked for, on purpose, and can be approved once there's cover. Dates over the allowance can't be asked for.
- Days that aren't working days are dropped from either end of the dates asked for. Dates with no working day are refused, and a weekend alone has a sentence of its own.
- Up to three other dates are suggested, each with as many working days, and beginning and ending on one: the nearest earlier, the nearest later, and the nearest that start on the same day of the week. Dates that have passed, are too far off or have no working day get the reason and no suggestions, and an expired request gets none either.
- A manager is warned of the other requests that an approval would take the cover from. The inbox names the first three, and the request's own screen names them all.
- Managers are emailed when someone asks for, moves, cancels or puts back leave, and that person is emailed when a manager approves, declines, cancels or puts it back. The mail has no notes or balances, and is dropped if its reader may no longer see the request when it can be sent.
- Each person's emails about leave go to the relay one at a time, in the order that things were done. One is given up on, and logged, if the relay refuses it for good, or once it has been failing for three days. The next is then tried, as it is after one that's dropped. Nobody's mail waits for anyone else's.
