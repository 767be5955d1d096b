# Notes

## Open questions
- **Should the warning about cover be everywhere that a manager comes across a request?** It's in the two places that say a request passes and let it be approved: the inbox's "To answer" tab and the request's own screen. "All requests", the wall chart and a manager's own "My leave", with its planner, don't have it.

## Rules that must always hold

### Cover and cost
1. Approving leave never takes a team below its minimum on any weekday, even from an old screen, or when two managers approve at once. Only people who still work here count as cover.
2. Only weekdays cost leave, one day each, from the allowance of the year that they fall in.
3. Nobody is charged twice for the same day.
4. Nobody is given more leave than their allowance, and no allowance is cut below what's been approved.
5. Canceling future leave returns exactly what it cost, to the years that it came from.
6. The past stays as it was. Leave isn't approved once its first day has passed, or canceled once that day has come. A new time zone doesn't undo that.
7. Someone is away on just the days of their approved requests.
8. A manager approves the dates that they were shown. A request's dates can't change once it's been answered.
9. No request that passes is shown to a manager without a warning if its cover rests on someone who hasn't accepted their invitation (but see the open question).

### Who may see and do what
| | Sees | Does |
|-|-|-|
| A visitor | The sign-in form | Signs in, or resets their password |
| An employee | Their own balance and requests. Their own teams, and who in them is away from this week on | Asks for leave, moves or withdraws a request that's waiting, and cancels their own future leave |
| A manager | Everyone's balances, requests and days off, and every team | The same, and approves or declines requests, cancels anyone's future leave, sets up teams, invites people, and sets allowances and the time zone |

10. A balance is visible only to its employee and to managers. So are a request and its notes.
11. Nothing that an employee is told depends on a colleague's requests, apart from the approved days off that they may see.
12. An employee is never sent anyone else's email address.
13. Only a manager approves or declines a request, or changes a team or an allowance.
14. Nobody asks for leave in someone else's name, or moves someone else's request.

## Other rules
- Nobody joins by themselves. A manager invites them, at an address that nobody else has or has been invited at. To correct an invitation's name, withdraw it and send another.
- Two people may share a name. So a manager is shown a person's email address, apart from their name, on each row of the inbox (on both of its tabs), on a request's own screen, and beside each person offered or chosen in the team picker.
- Someone who has left is taken off their teams, and their waiting requests are declined. Neither is undone if they return.
- A team is saved only with a name of its own, and a minimum from 1 up to its size.
- A change to a team is saved even if it leaves approved leave short. The leave stands, and the manager is shown the days that are short.
- Someone who hasn't accepted their invitation counts as cover, even once it has expired, since some staff never sign in. The Teams screen marks them "Invited".
- If a waiting request passes, but one of its owner's teams would be below its minimum on one of its weekdays without those people, managers are warned in the inbox and on the request's own screen. The warning names each such team, and its members who haven't accepted. The request can still be approved. Employees see neither the warning nor the mark.
- Teammates see each other's days off by name, from this week on. They can add those up, so where all allowances are the same, that can give a balance away.
- A manager may approve their own leave. The same checks apply, and the request shows who approved it.
- An allowance is a number of whole days for this year, and another for each later year. Unused days don't carry over by themselves. The first manager starts with 25.
- "Today" is the date in the workplace's time zone, which is UTC until a manager sets it. Once anyone has asked for leave, a zone can't be chosen while the date there is earlier than today. The refusal says when to try again, or if the zone is now 24 hours or more behind, to choose one in between first.
- Leave is in whole days, from today to the end of next year.
- For now, a public holiday costs a day like any other weekday, and teams need their minimum on it.
- For now, leave that has begun can't be cut short.
- A request that waits holds no cover and costs nothing, but its owner can't ask for the same days again. It expires if its first day passes unanswered.
- Each person can make or move requests 600 times in 24 hours. A move shows in the request's history.
- Dates that would leave a team short can still be asked for, on purpose, and can be approved once there's cover. Dates over the allowance can't be asked for.
- A weekend at either end of a request is dropped.
- Up to three other dates are suggested, each with as many weekdays: the nearest earlier, the nearest later, and the nearest that start on the same day of the week. Dates that have passed, are too far off or are just a weekend get the reason and no suggestions, and an expired request gets none either.
- A manager is warned of the other requests that an approval would take the cover from. The inbox names the first three, and the request's own screen names them all.
- Managers are emailed when someone asks for, moves or cancels leave, and that person is emailed when a manager approves, declines or cancels it. The mail has no notes or balances, and is dropped if its reader may no longer see the request when it can be sent.
