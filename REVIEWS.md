# Reviews

## 2027-01-08, of db2552f

### Bugs
**1. After a short mail outage, someone's newest email can say that canceled leave is approved.**
- Input: Ann has asked for March 15–19. The mail relay answers 421 for 20 seconds, during which the manager approves. A second after it's back, the manager cancels the leave.
- Right: Ann can tell from her mail that the canceling came last. It's the only word that she gets without opening the app, and she'd otherwise stay home on days when her team counts on her.
- Seen, in three tries of three with the built server: "Manager canceled the leave for Mar 15–19, 2027" came first, and "Manager approved the request for Mar 15–19, 2027" ten seconds later. The approval also had the later Date header, and neither mail says when the thing was done. Canceling and then putting back does the same: "Manager put back the leave" came first, and "Manager canceled the leave" last, for leave that stands.

**2. The People screen can be replaced by "There's nothing here." while someone is being invited.** This is rare.
- Input: one manager has People open, or calls `people/list`, while another sends invitations.
- Right: the list, with or without the newcomer.
- Seen: with four callers listing during 300 invitations, 8 of 1,227 calls got 404, and 7 of 1,242 in a second run. In Chromium it took a minute of nonstop invitations, with four tabs open. One tab then showed the error for two seconds, and its half-filled Invite dialog was closed, with the typed name only quoted in a notice.

### For the owner to decide
Each of these was tried, and is as NOTES.md or the ticket has it, but could hurt someone.
- **A closure with the wrong last day is permanent once its first day has passed.** "Snow", from March 1, 2027 to March 2, 2028 (a slip for 2027), can't be removed or shortened on March 2. For a year, approved leave then costs nothing, nobody can ask for leave, and no team's cover is checked.
- **An employee can get around a manager's no.** Ann cancels March 15–19 and asks for it again. The manager declines that, or approves it and then cancels it. Within the 7 days Ann puts back her first request, and has the leave. The manager is only emailed.
- **Putting leave back on its first day can't be undone.** Ann's canceled March 2–26 is put back on March 2, with one press and no question. Not even a manager can cancel it again, so a wrong press costs her 19 days.
- **Leave can be put back on cover that nobody was warned of.** A team needs one of Ann, Bo and Ed, who hasn't accepted his invitation. Ann cancels, Bo is given the same week, and Ann puts hers back. Only Ed is left, and neither her request's screen nor the inbox says so.
- **A teammate can work out a balance,** if they know the allowance, by adding up the days off on the wall chart as the year goes by. SPEC.md keeps a balance to its employee and the manager.
- **A new week can leave a team short on approved leave.** It's saved, and the manager learns of the gap only by going to the inbox or Teams.
- **Marking the wrong person as having left isn't fully undone** by "Let back in". They stay off their teams, so their leave isn't checked against those, and their waiting requests stay declined.

### What else was tried, with no bug found
- **Putting back:** from both sides in Chromium, after the cover had gone, and over New Year in Auckland with a restart. In 15 races of three puttings back and an approval for the last place, just one was saved each time, and a `kill -9` lost nothing.
- **Access:** a visitor, a teammate at someone else's request, a manager demoted with People open, and restarts with ADMIN_EMAIL set to an employee, an invited person, or a manager who'd been demoted or removed.
- **The page:** double clicks on Approve, a request moved under an open Decline dialog, a member leaving under an open team form, and one person's week form after another's.
- **Odd input:** dates in the years 1 and 9999, blank-looking and duplicate team names, an address in capitals, and names with emoji or markup.
- **Size:** 200 people in 41 overlapping teams, with 60 closures, 7,000 approved requests and 700 waiting. The slowest call was the inbox, at 1.2 s. The screen of a request for nearly two years took 8 s to draw.

## 2027-01-08, a second review, of 14d7d28
This one looked where the first didn't. The code is the same, so the two bugs above are still open.

### Bugs
None found.

### For the owner to decide
Each of these was seen. SPEC.md and NOTES.md allow it or don't say, but it could hurt someone. Front desk needs 2 of Ann, Bo and Cy.
- **The chart of past weeks changes when someone leaves.** Ann takes March 1–5, and the chart shows 2 present. On March 15 Bo is marked as having left. Those five days now show 1, in red for "Below the minimum", though the desk was never short. A leaver's own days off go from the chart too. Nothing says that past weeks are drawn with today's teams. This is the nearest thing to a bug, since rule 6 begins "The past stays as it was."
- **Last year's unused days vanish just when they can be carried over.** Ann has 15 of 20 left on December 31. From midnight the allowance form says to add any unused days to 2028's, but no screen has her 2027 balance or allowance. Nor can it be done beforehand, since the only field for 2028 is then "each later year". The manager has to write the balances down in December.
- **A new week can put someone at work on days that they asked to have off.** Cy works Monday to Wednesday, and asks for March 8–12, which is saved and approved as March 8–10. He's then moved to Wednesday to Friday. He's now due in on March 11–12, and isn't emailed. In a team that needs one of him and Ann, her leave for those two days was approved on his cover.
- **A request can expire before any of its working days, and nobody is emailed.** Ann asks for March 5–19, and March 5–12 is then closed. On March 8 her request has left the inbox and can't be approved, though the days that she needs are still a week away.
- **"Let back in" makes a former manager a manager again, with one press and no question.** Their old password works at once, and they see every balance. While they're marked as having left, their menu doesn't offer "Make an employee". Promoting anyone else asks first.
- **A manager isn't told when an invitation can't be delivered.** The relay answers 550 for a mistyped address. People shows "Invited", and sending again says "A new link is on its way". Only the server's log has the refusal.
- **When two managers change a team's members, the second chooses without being shown the first's change.** One swaps Cy for Ed, while the other adds Di. The second is stopped with "Keep mine" and "Use theirs", but the form doesn't name Ed or say that Cy was taken off.

### What else was tried, with no bug found
- **Answers that are only tested:** 60 random workplaces on the built server, with closures and part-time weeks, around New Year, the leap day and the end of 2028. A separately written model agreed on every verdict, suggestion (the same weekday's too), rival, chart count, short team and balance, in about 7,800 comparisons.
- **Saved data:** folders from the releases before closures and before putting back, opened after a `kill -9`, and then given back to those releases. Each of the store's files cut short, damaged or removed, and a second server on the same folder. It either had all the leave or refused to start.
- **Settings:** plain HTTP by a local name, DATA_THERE, seven missing or wrong mail settings, and a restart after the first manager changed their password.
- **Mail and invitations:** one manager's full mailbox among good ones, odd addresses, control characters in names, inviting an expired invitation's address again, withdrawing one that had just been accepted, and lost, late and repeated calls.
- **The page, in Chromium:** half-typed and impossible dates, two managers in one allowance, week or team form, a restart under a typed note, and a session that ends under a dialog. Also Back after signing out on a shared device, searching and sorting the tables, other languages and time zones, and the main screens at a phone's width. There, a single word of 60 letters in a name runs off the edge.
- **Size:** 300 people, all in one team and ten smaller ones, with 476 requests waiting. Each screen drew in under a second. With all 300 and five inboxes asking every two seconds, no call failed, and approvals weren't held up.

Backups weren't tried, since `stet deploy docker` needs a tool that this copy of Stet doesn't have.
