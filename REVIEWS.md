# Reviews

## 2027-01-08, of db2552f

### Bugs
**1. After a short mail outage, someone's newest email can say that canceled leave is approved.**
- Input: Ann has asked for March 15–19. The mail relay answers 421 for 20 seconds, during which the manager approves. A second after it's back, the manager cancels the leave.
- Right: Ann can tell from her mail that the canceling came last. It's the only word that she gets without opening the app, and she'd otherwise stay home on days when her team counts on her.
- Seen, in three tries of three with the built server: "Manager canceled the leave for Mar 15–19, 2027" came first, and "Manager approved the request for Mar 15–19, 2027" ten seconds later. The approval also had the later Date header, and neither mail says when the thing was done. Canceling and then putting back does the same: "Manager put back the leave" came first, and "Manager canceled the leave" last, for leave that stands.

**2. The People screen can be replaced by "There's nothing here." while someone is being invited.** This is rare.
- Input: one manager has People open, or calls `people/list`, while another sends invitations.
- Right: the list, with or without the newcomer.
- Seen: with four callers listing during 300 invitations, 8 of 1,227 calls got 404, and 7 of 1,242 in a second run. In Chromium it took a minute of nonstop invitations, with four tabs open. One tab then showed the error for two seconds, and its half-filled Invite dialog was closed, with the typed name only quoted in a notice.

### For the owner to decide
Each of these was tried, and is as NOTES.md or the ticket has it, but could hurt someone.
- **A closure with the wrong last day is permanent once its first day has passed.** "Snow", from March 1, 2027 to March 2, 2028 (a slip for 2027), can't be removed or shortened on March 2. For a year, approved leave then costs nothing, nobody can ask for leave, and no team's cover is checked.
- **An employee can get around a manager's no.** Ann cancels March 15–19 and asks for it again. The manager declines that, or approves it and then cancels it. Within the 7 days Ann puts back her first request, and has the leave. The manager is only emailed.
- **Putting leave back on its first day can't be undone.** Ann's canceled March 2–26 is put back on March 2, with one press and no question. Not even a manager can cancel it again, so a wrong press costs her 19 days.
- **Leave can be put back on cover that nobody was warned of.** A team needs one of Ann, Bo and Ed, who hasn't accepted his invitation. Ann cancels, Bo is given the same week, and Ann puts hers back. Only Ed is left, and neither her request's screen nor the inbox says so.
- **A teammate can work out a balance,** if they know the allowance, by adding up the days off on the wall chart as the year goes by. SPEC.md keeps a balance to its employee and the manager.
- **A new week can leave a team short on approved leave.** It's saved, and the manager learns of the gap only by going to the inbox or Teams.
- **Marking the wrong person as having left isn't fully undone** by "Let back in". They stay off their teams, so their leave isn't checked against those, and their waiting requests stay declined.

### What else was tried, with no bug found
- **Putting back:** from both sides in Chromium, after the cover had gone, and over New Year in Auckland with a restart. In 15 races of three puttings back and an approval for the last place, just one was saved each time, and a `kill -9` lost nothing.
- **Access:** a visitor, a teammate at someone else's request, a manager demoted with People open, and restarts with ADMIN_EMAIL set to an employee, an invited person, or a manager who'd been demoted or removed.
- **The page:** double clicks on Approve, a request moved under an open Decline dialog, a member leaving under an open team form, and one person's week form after another's.
- **Odd input:** dates in the years 1 and 9999, blank-looking and duplicate team names, an address in capitals, and names with emoji or markup.
- **Size:** 200 people in 41 overlapping teams, with 60 closures, 7,000 approved requests and 700 waiting. The slowest call was the inbox, at 1.2 s. The screen of a request for nearly two years took 8 s to draw.
