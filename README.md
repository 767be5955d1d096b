# Enough Cover

A vacation planner for one workplace. Managers set up overlapping teams, each with a minimum present on weekdays. As an employee picks dates, the app checks them against approved leave and their allowance, names any team that would fall short, and suggests the nearest dates that work. A manager sees who would be left, and approves or declines. NOTES.md has the rules and the open questions.

    ADMIN_EMAIL=you@example.com ADMIN_PASSWORD=a-long-password stet run --watch

Open http://127.0.0.1:8081, and sign in with those, as the first manager. Invite everyone else from the People screen. `stet run` prints each email, with its link, in place of sending it, and so does a built server that's given SMTP=log. Any manager can demote or remove another. `stet run --watch` and `stet test` need Node 22.15 or later.

## What's proved, and what's only tested
These are proved for every mutation, in `State.rules`:
- New leave never takes any of the person's teams below its minimum on a weekday.
- New leave never takes someone over their allowance, and no allowance is cut below what's approved. Adding up a year's leave, choosing that year's allowance and finding the year that a cut would overdraw are only tested.
- Only a manager approves or declines a request, or changes a team, an allowance or the time zone. Only its owner makes, moves or withdraws a request, and only they or a manager cancel it.
- A request isn't approved after its first day, or canceled from that day on, and its dates are fixed once it's answered. Working out today's date is only tested.

These are proved of the functions that do the work:
- Dates cost one day for each weekday, in the year that it falls in.
- An approval that goes through lowers the balance by just the cost of the dates that the manager saw, and none of those days was paid for already. A cancellation raises it by just that cost (src/guarantees.stet).
- A saved allowance or request can be opened only for its owner or a manager.
- Every suggestion passes the check that approval makes, since each is put through it.

That someone is away on just the days of their approved requests is checked on every change, and isn't proved.

The rest is only tested. That includes that good dates are accepted, that suggestions are the nearest, that no reply gives away a teammate's balance or past leave, the email, and all that the page shows. The tests have old screens, approvals that race, lost replies and crashes in them.

## Reading the code
Start at src/state.stet and src/rules.stet, for the data and its rules, and src/access.stet, for who may see what. src/checks.stet decides whether dates pass, and src/decisions.stet approves them. The page is in site/, and share/ has the date arithmetic that both sides use.

The page uses Stet's look, data table, dialogs, menus, tabs, toasts, tooltips and comboboxes. The wall chart doesn't use extra/data_table, since it's a drawing whose bars run across cells, with nothing to sort, filter or page. The day picker is our own, since this copy of Stet has none.

## Putting it online
Stet's pages are experimental, and `stet doc KNOWN.pages` lists their known bugs.

For a hosting service, run `stet release --verify --target x86_64-linux-gnu` and then `stet deploy docker`, which adds a Dockerfile and out/backup. Ship everything in out/, and give it these settings. `stet doc DEPLOY BACKUPS` has the rest.
- HOST=0.0.0.0 serves other machines, and PORT is 8080 by default. HOSTS lists the names that people call it by, separated by commas, such as notes.example.com or a router's nas.lan or nas.fritz.box. The server refuses any other, apart from an address or a local name such as localhost.
- STET_BEHIND_PROXY=https says that a proxy in front of it handles TLS. With no proxy, as on a local network, set it to `none`. Passwords and cookies then travel unencrypted.
- DATA is the folder that it saves in, which has to be on a disk that lasts. After the first start, set DATA_THERE=1, so that it won't start empty if that disk is missing. Back it up with `out/backup --from FOLDER --to NEW_FOLDER`, and never with cp.
- ADMIN_EMAIL and ADMIN_PASSWORD add the first manager. Use an address that's yours, since its mail can reset the password. If no manager can sign in, a new address adds another.
- SMTP is the mail relay's HOST:PORT, and SMTP_LOGIN is user:password@HOST if it needs a login. MAIL_FROM is the sender's address, and SITE_URL is where a mail's links lead. Nobody can be invited until these are set.
