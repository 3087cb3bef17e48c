# No More Passing It Around

This is an internal help desk. You send a request to whichever team seems right, and it stays with them until they resolve it or another team accepts it. You always see who holds it, and a drawing of where it's been. If it's offered to a team that already held or declined it, it's going in a circle, so a referee picks the team that must finish the job.

Silence is timed. A team has 16 office hours, or 4 if the request is urgent, to answer an offer or the asker. An offer that isn't answered by then expires, which counts as declining it. A request that isn't answered is marked overdue, and its asker can call the referee unless one has already assigned it. Office hours are 09:00 to 17:00, Monday to Friday, in the office's time zone. That's UTC until an admin sets it under **Teams**.

[NOTES.md](NOTES.md) has the rest of the rules, including who may see and do what.

## Trying it

You need Stet, and Node 22.15 or later. Start the server from this folder, and open http://127.0.0.1:8080 once it prints `ready`.

    ADMIN_EMAIL=you@example.com ADMIN_PASSWORD=choose-a-password stet run

This example takes four accounts. Ann asks, Fay is the agent of Facilities, and Pat is the agent of Payroll. You're the admin, which makes you a referee too. To change accounts, sign out with the button beside your name.

1. Sign in as you@example.com, with the password above. Under **People**, use **Invite someone** to invite Ann, Fay and Pat as members, at ann@example.com, fay@example.com and pat@example.com. No mail is sent until you set that up, so the server prints a link for each of them.
2. Under **Teams**, use **New team** to add Facilities and Payroll. Add Fay as an agent of Facilities, and Pat as an agent of Payroll.
3. Sign out. Open each of the three links in a new tab, and set a password there. A team takes no requests until one of its agents has done that.
4. As Ann, press **New request**, choose Facilities, and fill in "Broken badge" and some details. Press **Send request**. The screen says "Facilities holds this request".
5. As Fay, open it under **Facilities**. Press **Offer to another team**, choose Payroll, give a private reason, and press **Make the offer**. Facilities still holds it.
6. As Pat, open it under **Payroll**. Press **Decline**, give a reason, and press **Decline it**.
7. As Fay, offer it to Payroll again. That makes a circle, so the button now says **Send to the referee**.
8. As the admin, open it under **Referee**. Press **Pick a team**, choose Payroll, give a reason, and press **Assign for good**.
9. As Pat, open it again. It can't be passed on now. Press **Resolve**, say what was done, and press **Mark as resolved**.
10. As Ann, open it under **My requests**. It says "Payroll resolved this request", and shows the trail without any of the private reasons.

The server saves in the folder data/, so delete that to start afresh. While you edit the page, use `stet run --watch` and port 8081. The printed links still say 8080 then, so change that by hand.

## What's proved

`stet prove` proves these of the server, starting with the brief's rules.

- **Every request has exactly one owning team,** and that team exists.
- **A request stays with its team** until an agent of the team that it's offered to accepts it, or a referee assigns one that's waiting for them.
- **If an offer is withdrawn just as it's accepted,** before its deadline, the first of the two succeeds and the second is refused. The request ends up with the winner's team.
- **A circle goes to the referee.** An offer does so exactly when its team has already held the request, declined it or let an offer of it expire. The request then waits until it's assigned, resolved or canceled.
- **A referee's assignment can't be passed on,** even if the request is resolved and reopened.
- **The asker can always open their request,** and is sent the name of the team that holds it.
- **A private reason stays private.** It makes no difference to what a request's screen or a list is sent, unless the reader is in one of its two teams, or is a referee and the request has reached them. It never does for the asker.

These are proved too.

- People only make the moves that are theirs, and only write as themselves. Only an admin changes a team, its agents or the time zone.
- Each move adds a true step to the trail, and no request, step, message or reason is ever removed or rewritten.
- A move is refused if the trail has changed since the revision that it was sent with. One that names its team is never saved for another. The check that every move goes through refuses no up-to-date move that NOTES.md allows.
- A request is only sent, put on offer or assigned to a team that has an agent, besides the asker, who can sign in.
- An offer doesn't expire before its deadline, and can't be answered or withdrawn from then on. The holder's clock starts and stops as NOTES.md says. No deadline changes who holds a request, or closes it.
- Nobody sends more than 200 requests, and replies on their own requests, in one day in UTC.
- A request opens only for its asker, the agents of the teams on its trail, and the referees once it has reached them. No list shows a request that its reader couldn't open.
- Someone who is only there for their teams is sent no message that was written after those teams last held the request or had the offer. No such message finds a request for them, or is quoted in an excerpt.
- No request is missing from an asker's open requests, a team's offers, or the referees' waiting and overdue lists.

Two things are proved of the page. It names a team with every offer, decline and resolution, and it only asks the server to take an agent out of a team after a yes.

The rules in src/store_rules.stet are proved of every mutation and job, including any that's added later, and the server checks them again before it saves a change. The other claims, such as those about races, out-of-date moves, a team's agents and who sees what, only cover today's code.

### Where the proofs stop

- They take Stet's store and sign-in on trust, including that changes are made one at a time.
- They're about calls that return, so they don't rule out a panic, or running out of memory or time.
- They say nothing of what the page shows, of email, or of how soon a deadline is acted on.
- Any code can compare a private row with a guess, by `==`. None does today, but a new query that did would need its own proof in src/privacy.stet, and nothing would ask for one.
- The rules are about changes, so they don't vouch for what an older build saved. At startup, the server only checks that each request's teams exist, that whatever it's waiting for matches its trail's latest step, and that no clock runs where none should.

## What's only tested

`stet test` covers the rest, mostly by running the real page and server as several people.

- **The page is only tested,** apart from the two claims above. That includes the drawing, which referrals it marks as the circle, the team in a dialog's heading, and what someone is told when they're overtaken.
- **Counting office hours is only tested,** against a plain model in generated zones and years.
- **Mail is only tested,** both who gets it and that it has just a line of news and a link.
- **That the lists with a search box miss no request is only tested,** and so are every list's order and paging, and the referees' totals. Generated searches are compared with a plain model.
- Tests show that a team is sent all the messages that it may read, that the other routes show outsiders nothing private, and that only admins change roles and accounts.
- Tests break the store's rules on purpose, since a rule that allowed too much would be proved too.
- Runs of moves are compared with a plain model, and generated calls are checked for a 500, though those don't reach some changes to accounts. Lost replies, crashes and restarts are tried too.

That no two teams share a name is checked before each save, and isn't proved. test/largest_inputs.py, which needs Python 3.9, checks that the built server still answers with 10,000 of the longest replies, with 5,000 requests, and under a flood from one account.

## Limits

- Holidays are ordinary days, so the clocks run through them.
- A notice is given up after about three days of failing mail.
- On the Teams screen, a screen reader is told that an agent was "Removed" before the admin has answered, even if they then say no.
- Disabling an account, or withdrawing an invitation, takes someone out of their teams without the Teams screen's question.
- Anyone can choose any name, and only the asker's is shown with an address. So the name beside an excerpt doesn't show that an agent wrote it.
- Access goes by who is in each team now. An admin can join any team, and then read whatever it may.
- If the server's clock is set back, an offer whose expiry was shown but not yet saved is open again. A message that an older build saved can pass for an earlier one, if the clock was set back just after a team's part ended.
- The drawing shows a name of up to 30 characters, which is the most that a team's can have, in full and inside its panel. With up to twelve teams on a trail, no arrow touches any team but its own two, and no team covers an arrow's number. A longer trail is drawn too, without that promise. The more teams there are, the smaller the text, and the list under the drawing always says the same in words.
- A list reads all of its requests to show one page, and the referees' totals read every request. With 50,000 requests, a page took 0.10 s and the totals 0.01 s. Finding where a former team's conversation stops took 0.01 s for 50,000 messages. An open screen repeats its queries after each save, and every two seconds.
- When 50,000 deadlines passed while the server was down, it showed them at once, and had queued and logged their mail within 30 s.
- A search has no index, so its time grows with the text in the list. In 20,000 requests that each have five messages of 200 characters, slow/search_time.py measures 0.15 s, or 0.7 s for 500 bytes of short words. A conversation of 160 MB took 1 to 4 s, and the server ends a search with an error after 30 s.

## Reading the code

Start at src/custody.stet, which says how a request moves, and then src/moves.stet, which checks and saves each move. src/state.stet has the saved types, src/store_rules.stet has the rules that every change must pass, and src/access.stet says who may see and do what. src/office_hours.stet works out deadlines, and src/clocks.stet acts on them. src/rules.stet, src/visibility.stet and src/move_specs.stet repeat the code on purpose, so that they can check it. src/privacy.stet and src/race.stet are only for proofs.

The screens are in site/src/. There, overtaking.stet handles a press that comes too late, and ring.stet lays out the drawing.

The page uses Stet's look, data tables, dialogs, menus, tabs, toasts, multi-select, searchable select, avatars and icons. It leaves out these parts:

- **extra/zoomable,** since the drawing has a handful of teams and fits its column.
- **extra/sortable,** since a request can't be dragged to a team. That team has to accept it.
- **The combobox, for choosing a team.** Radio buttons show what every team handles side by side, and which would make a circle.
- **Tooltips and shortcuts,** since the buttons that move a request have words, and there are few of them.

## Putting it online
Stet's pages are experimental, and `stet doc KNOWN.pages` lists their known bugs.

Take a backup before upgrading from a build that has no deadlines. The new build opens the old data, but the old build won't start on what the new one has saved. Set the time zone straight away, since a deadline that was counted in UTC stays as it is. The zones' rules are built in, so rebuild with a newer Stet if your country changes its clocks.

For a hosting service, run `stet release --verify --target x86_64-linux-gnu` and then `stet deploy docker`, which adds a Dockerfile and out/backup. Ship everything in out/, and give it these settings. `stet doc DEPLOY BACKUPS` has the rest.
- HOST=0.0.0.0 serves other machines, and PORT is 8080 by default. HOSTS lists the names that people call it by, separated by commas, such as notes.example.com or a router's nas.lan or nas.fritz.box. The server refuses any other, apart from an address or a local name such as localhost.
- STET_BEHIND_PROXY=https says that a proxy in front of it handles TLS. With no proxy, as on a local network, set it to `none`. Passwords and cookies then travel unencrypted.
- DATA is the folder that it saves in, which has to be on a disk that lasts. After the first start, set DATA_THERE=1, so that it won't start empty if that disk is missing. Back it up with `out/backup --from FOLDER --to NEW_FOLDER`, and never with cp.
- ADMIN_EMAIL and ADMIN_PASSWORD add an admin. Use an address that's yours, since its mail can reset the password. If no admin can sign in, a new address adds another.
- SMTP is the mail relay's HOST:PORT, and SMTP_LOGIN is user:password@HOST if it needs a login. MAIL_FROM is the sender's address, and SITE_URL is where a mail's links lead.
