# Notes

## Open questions
None.

## Rules that must always hold
Someone's *working days* are the weekdays that they work, apart from closed ones. Leave is *granted* when it's approved, and when it's put back after being canceled.

### Cover and cost
1. Granting leave never takes a team below its minimum on any of its owner's working days, even from an old screen, or when two managers act at once. People count as cover only on their working days, and only while they still work here.
2. Only working days cost leave, one day each, from the allowance of the year that they fall in. A balance is always the allowance less the working days in approved leave, in whatever order things were done. So canceling future leave returns exactly what it costs by then, to the years that it came from.
3. Someone is away on just the days of their approved requests, and nobody is charged twice for the same day.
4. No balance is negative. Nobody is granted more leave than their allowance, no allowance is cut below what's been approved, and no change to a closure or a week takes anyone over theirs.
5. The past stays as it was. Leave isn't granted once its first day has passed, or canceled once that day has come, even if it's no longer a working day. A new time zone doesn't undo that. No change to a closure or a week alters the cost or the cover of a day that has passed.
6. A manager approves the dates that they were shown, and nothing changes a request's dates once it's been answered: not a closure, a week or putting it back.
7. No request that passes is shown to a manager without a warning if its cover rests on someone who hasn't accepted their invitation. That's in the inbox's "To answer" tab and on the request's own screen, and nowhere else.

### Who may see and do what
| | Sees | Does |
|-|-|-|
| A visitor | The sign-in form | Signs in, or resets their password |
| An employee | Their own balance, requests and week. Every closure. Their own teams, and who in them works or is away on each day from this week on | Asks for leave, moves or withdraws a request that's waiting, cancels their own future leave, and puts back what they canceled |
| A manager | Everyone's balances, requests, weeks and days off, and every team and closure | The same, and approves or declines requests, cancels anyone's future leave or puts it back, sets up teams, invites people, adds, removes and shortens closures, and sets allowances, weeks and the time zone |

8. Nobody sees or does more than that table gives them. Not even a manager asks for leave in someone else's name, or moves or withdraws someone else's request.
9. A balance, a request and its notes are visible only to their owner and to managers. Nothing that an employee is told depends on a colleague's requests or week, apart from the days that a teammate works or is away from this week on.
10. An employee is never sent anyone else's email address.
11. An employee puts back only their own leave, only if they were the last to cancel it, and never if a manager has since declined or canceled any of its dates for them.

### Mail
12. Nobody is sent an older email about leave after a newer one, even across outages and restarts.

## Other rules

### People and teams
- Nobody joins by themselves. A manager invites them, at an address that nobody else has or has been invited at. To correct an invitation's name, withdraw it and send another.
- Two people may share a name. So a manager is also shown a person's email address on both tabs of the inbox, on a request's own screen, and in the team picker.
- Someone who hasn't accepted their invitation counts as cover, even once it has expired, since some staff never sign in. The Teams screen marks them "Invited". The warning in rule 7 names each team that would be short without such people, and those of them who work on such a day.
- Someone who has left is taken off their teams, and their waiting requests are declined. Neither is undone if they return.
- A team is saved only with a name of its own, and a minimum from 1 up to its size. Its card says how many can be away on each weekday, by the weeks in force today, or says it once if that's the same all week.
- An allowance is a number of whole days for this year, and another for each later year. The first manager starts with 25.

### Closures, weeks and the date
- A closure has a name of up to 60 characters, and lies between today and the end of next year. It's added with a weekday in it, and shares no day with another, not even a weekend. No team needs cover on a closed day.
- A closure can be removed until its first day has passed. From then until its last has, managers are offered "End it early". The new last day is yesterday or later, and earlier than the one that's saved by then, whatever their screen showed, even if only a weekend is left.
- Everyone starts on Monday to Friday. A week has at least one weekday, and is set from a day between today and the end of next year. That replaces whatever was planned from that day on, so setting the week that's already in force drops those plans. If another manager has changed the person's week meanwhile, the first try is refused.
- When a closure or a week changes, each request's cost follows at once, even to nothing, and nobody is emailed. A change that would take anyone over their allowance is refused, naming each such person and year, even if they've left.
- A change to a team, a closure or a week is saved even if it leaves a team short. Approved leave stands, and the inbox and the Teams screen name each team's first five short stretches, and count the rest. A stretch runs on over a weekend, but not over a closed day.
- "Today" is the date in the workplace's time zone, which is UTC until a manager sets it. Once anyone has asked for leave, a zone can't be chosen while the date there is earlier than today. The refusal says when to try again, or if the zone is now 24 hours or more behind, to choose one in between first.

### Asking and approving
- Leave is in whole days, from today to the end of next year. Days that aren't working days are dropped from either end of the dates asked for. Dates with no working day can't be asked for or approved, and a weekend alone has a sentence of its own.
- Dates that would leave a team short can still be asked for, on purpose, and can be approved once there's cover. Dates over the allowance can't be asked for.
- Up to three other dates are suggested, each with as many working days, and beginning and ending on one: the nearest earlier, the nearest later, and the nearest that start on the same day of the week. Dates that have passed, are too far off or have no working day get the reason and no suggestions, and an expired request gets none either.
- A request that's waiting or approved holds all of its dates, even those that cost nothing, so its owner can't ask for others that overlap them. One that waits holds no cover and costs nothing, and it expires if its first day passes unanswered.
- A manager is warned of the other requests that an approval would take the cover from. The inbox names the first three, and the request's own screen names them all.
- A manager may approve their own leave, with the same checks. A request's history shows who took each step, including each move.
- Each person can make or move requests, or put back their own leave, 600 times in 24 hours.

### Putting leave back
- A canceled request's own screen offers "Put it back" for 7 days of 24 hours from its last canceling, to managers, and to its owner if they were the one who canceled. The same request is then approved leave again, without going through the inbox, even if its owner has left or it has no working day left.
- Canceled leave holds no cover, allowance or dates. So the press is refused, with the reason, if its first day has passed, a team would be short, it's over the allowance, it overlaps its owner's other leave or waiting requests, or rule 11 forbids it. There, "since" goes by the server's clock and includes the same millisecond, and a manager's canceling counts even if that leave has been put back.
- Canceling or putting back from an old screen is refused once if the leave has been canceled and put back since, so that a late press doesn't undo a newer one.

### Charts
- The day picker and the charts show closures by name, and the days that someone doesn't work, and neither is drawn as leave. "Who would be left" looks at the owner's working days, and lists only those who'd be working.
- A chart that has a day before today says why that day has no count, and doesn't color it for being at or below the minimum.

### Mail
- Managers are emailed when someone asks for, moves, cancels or puts back their own leave, and that person is emailed when a manager approves, declines, cancels or puts it back. A manager's steps on their own leave are emailed to the other managers. The mail has no notes or balances, and is dropped if its reader may no longer see the request when it can be sent.
- Each person's emails about leave go to the relay one at a time, and nobody's wait for anyone else's. Each email has its own three days of tries. It's given up on after those, or if the relay refuses it for good, and is then only logged. The next is then tried, as it is after one that's dropped.
