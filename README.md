# No More Passing It Around

An internal help desk. You send a request to whichever team seems right, and it stays with them until they resolve it or another team accepts it. You always see who holds it, and a drawing of where it's been. If it's offered to a team that already held or declined it, a referee picks the team that must finish the job.

Silence is timed. A team has 16 office hours, or 4 if the request is urgent, to answer an offer or the asker. An offer that isn't answered by then expires, which counts as declining it. A request that isn't answered is marked overdue, and its asker can call the referee unless one has already assigned it. Office hours are 09:00 to 17:00, Monday to Friday. **Holidays are ordinary days,** so the clocks run through them.

A list's search looks in its requests' conversations too, and shows an excerpt of the message that it found. It only looks in what the searcher may read.

The drawing shows a name of up to 30 characters, which is the most that a team's can have, in full and inside its panel. With up to twelve teams on a trail, no arrow touches any team but its own two, and no team covers an arrow's number. A longer trail is drawn too, without that promise. The more teams there are, the smaller the drawing's text, and the list under it always says the same in words.

[NOTES.md](NOTES.md) says who may see and do what.

## Starting it

    ADMIN_EMAIL=you@example.com ADMIN_PASSWORD=choose-a-password stet run --watch

That needs Node 22.15 or later. Open http://127.0.0.1:8081 and sign in. Then:

1. Under **People**, invite your colleagues, or let them join. Make one a referee. Until mail is set up, the server prints each invitation, code and notice.
2. Under **Teams**, add each team and its agents, and set the office's time zone. It's UTC until you do. A team takes no requests while all its agents have only been invited.

Nobody can handle their own request, so trying it takes at least two accounts. Admins are referees too, can put themselves in any team, and can demote or disable each other.

## What's proved

`stet prove` shows that no mutation or job can break these, including one that's added later. The server also checks them before it saves any change (src/store_rules.stet, src/rules.stet).

- Every request has exactly one owning team. That team exists, and so does any that it's on offer to.
- A request only changes hands when an agent of the team that it's offered to accepts, or when a referee assigns one that's waiting for them.
- An offer goes to the referee exactly when its team has already held the request, declined it or let an offer of it expire. The request then waits until it's assigned, resolved or canceled.
- A request first reaches the referees only by such a circle, or by its own asker's call once the holder's deadline has come.
- A reopened request goes to the referee exactly when it was resolved while waiting for one. So an open request that has reached the referees is waiting for a referee or assigned by one, unless an older build had already reopened it.
- Once a referee has assigned a request, it's never offered, never changes hands and never waits for a referee again.
- Each new offer is saved with a deadline, which never moves. It doesn't expire before then, and can't be accepted, declined or withdrawn from then on. Its expiry is then saved, dated at the deadline, before any other move or message. The request stays open, with its holder.
- The clock for answering the asker, or *holder's clock*, starts and stops just as NOTES.md says, and its deadline doesn't move meanwhile. None runs on a request that's closed or waiting for a referee.
- Each deadline is what `office_hours.deadline` gives for the time, the zone and the urgency. Counting the office hours is only tested.
- There's one offer at a time. A resolved request can only be reopened, and a canceled one stays canceled.
- A request's asker is the account that sent it. Only the holding team offers, withdraws or resolves, only the team that has the offer answers it, and only the asker cancels, reopens or calls the referee. The asker makes no other move.
- Each move adds one step to the trail, which truly says who made it, when, and where it left the request.
- A message is saved with the account that wrote it, the true time, and its true place among the trail's steps. It speaks for the asker, for the author's own team if that holds the request or has the offer, or for a referee while the request waits for one. The asker only speaks as the asker, and nobody replies to a closed request.
- Each offer, decline and assignment is saved with a reason, and no reason is added at any other time. Sending, resolving and reopening each save a message.
- No request, step of its trail, message or reason is ever removed or rewritten.
- Each request, and each reply by its asker, adds one to that account's count for the day in UTC. Nothing else changes a count, and none goes over 200.
- Only an admin changes a team, its agents or the time zone, or sets someone else's name.

These are proved of today's mutations and job, but not of any that's added later (src/moves.stet, src/requests.stet, src/clocks.stet, src/race.stet).

- A move is refused if the trail has changed since the person looked. A new reply doesn't count as a change. A move that succeeds is the one that was asked for.
- A decline, an offer or a resolution that names the team it's for is never saved for another, and the page always names one. That it's the team in the dialog's heading is only tested.
- If a withdrawal and an acceptance of the same offer race before its deadline, the first succeeds, the second is refused, and the request ends up with the winner's team. The same goes for an acceptance and the asker's call on an overdue request.
- If an acceptance races the offer's expiry, it succeeds exactly when it's made before the deadline and the expiry hasn't been saved. The request ends up with the new team if so, and otherwise with the old.
- The job that acts on deadlines changes no request's holder, and closes none.
- The check that every move goes through (`moves.make`) never refuses an up-to-date move that NOTES.md allows.
- A request is only sent, put on offer or assigned to a team that has an agent, besides the asker, whose account is neither disabled nor waiting for an invitation to be accepted. What the team pickers and the Teams screen show of that is only tested.
- Offering, declining and assigning put nothing in the conversation, where the asker would read it.

These are proved of what the server sends to a request's screen and to the lists (src/requests.stet, src/lists.stet, src/search.stet, src/access.stet). The claims go by src/visibility.stet, which says who may see what without using the code that they check.

- A request opens for its asker, the agents of the teams on its trail, and the referees once it has reached them, and for nobody else. Those same people are given the address of its asker's account.
- A request's screen, and its row in any list, are sent the name of the team that holds it, any team that it's on offer to, and whether it's open, with the referee, resolved or canceled. An offer is over from its deadline, whether or not that's been saved.
- While the holder's clock runs, its deadline is sent to those who may read the whole conversation, and to nobody else. From that deadline on, they see the request marked overdue. Putting a deadline into words is only tested.
- Messages are only read out for someone who may open the request, at most 100 at a time. Someone who is only there for their teams gets none that was written after those teams last held the request or had the offer. Their screen says that later messages are hidden exactly when none of those teams holds it or has the offer now.
- A private reason makes no difference to what a screen or a list is sent, or to whether it's refused, unless the reader is in one of the reason's two teams, or is a referee and the request has reached them. It never does for the asker, even if they're one of those.
- A team's lists open only for its agents, and the referees' only for referees. No list shows a request that its reader couldn't open.
- The lists of cards miss no request. Those are an asker's open requests, the offers that a team has to answer, the requests that wait for a referee, and those that are assigned and overdue. **That the four lists with a search box miss none is only tested,** with a search or without. Those are "Held by us", "Earlier", "Closed" and "Settled".
- A search only gives rows that have each of its words in the number, title, asker or team, or in a message that the searcher may read. So no hidden message finds a request. Splitting the search into words is only tested.
- A search's filter never drops a row that has all the words in its number, title, asker or team. Its look through a conversation misses no message, for someone who may read all of it.
- An excerpt is an unbroken piece, of at most 120 characters, of one of that request's messages that the searcher may read. It comes with the current name of the account that wrote that message. A row only has one if its number, title, asker and team lack a word. That the page shows each run of line breaks and spaces as one space is only tested.

This is proved of the page (site/src/app.stet).

- It only asks the server to take an agent out of a team after a confirmation has been answered with yes. That the question names that agent and team is only tested. Disabling an account, or withdrawing an invitation, also takes someone out of their teams, and isn't covered.

The compiler also checks these:

- Saved messages and reasons are only opened by the store's rules and by `conversation.messages`, `search.find_message` and `access.reason`.
- Only a request's screen and the lists ask for a private reason.
- No change skips its proof.
- Every dialog that uses Stet's Dialog goes through the layout, which asks before discarding what's been typed.

### Where the proofs stop

- They take Stet's store and sign-in on trust, including that changes are made one at a time.
- They're about calls that return, so they don't rule out a panic, or running out of memory or time. Only `Custody.after`, which works out a move, is proved not to panic.
- They know people by their accounts. Anyone can choose any name, and only the asker's is shown with an address. So the name beside an excerpt doesn't show that an agent wrote it.
- They go by who is in each team now. An admin can join any team, and then read whatever it may.
- Any code can compare a private row with a guess, by `==`. None does today, but a new query that did would need its own proof in src/privacy.stet, and nothing would ask for one.
- Messages that an older build saved are placed by their times. If the clock was set back just after a team's part ended, one of those can pass for an earlier message.
- The rules are about changes, so they don't vouch for what an older build saved. At startup, the server only checks that each request's teams exist, that whatever it's waiting for matches its trail's latest step, and that no clock runs where none should.
- They go by the server's clock. If that's set back, an offer whose expiry was shown but not yet saved is open again.
- They end at what the server sends, and say nothing of the page, of email or of how soon the job runs.

## What's only checked at run time

Before it saves a change, the server checks that no two teams share a name.

## What's only tested

`stet test` covers these, mostly by running the real page and server as several people.

- That each of the store's rules refuses a bad change, since one that allowed too much would be proved too.
- That moves work from end to end, with no panic. Every run of nine moves, calls and expiries among three teams is compared with a plain model, and so are generated runs of twelve on the real server.
- That office hours are counted rightly. Deadlines in generated zones and years are compared with a plain model, and so is one on each day of a year in four zones.
- That an unknown time zone is refused, and that the referees' overdue list has no other requests.
- That a team is sent all the messages that it may read, and that hidden ones, and the holder's clock, make no difference to anything else that it's sent.
- That a search finds all that it should, ignores case and accents, and stops at 500 bytes. That a row has an excerpt when it needs one, from the latest message that will do, and with the word in it. Generated searches are compared with a plain model, for the holder and for a former team.
- That a request or a reply goes through while its sender has some allowance left, and what they're told once they haven't.
- That whoever loses a race is told why, as is someone whose dialog or confirmation is overtaken. Each dialog is overtaken by every pair of moves. Lost replies, crashes and restarts are tried too.
- That the other routes, such as the menu, the team picker and the totals, show outsiders nothing private.
- That only admins change roles and accounts, or see any email address but an asker's.
- That generated calls get no 500. They don't reach some of the changes to accounts and agents.
- That each list is in the right order, and is counted and paged rightly. That a row has its request's own number, title and asker.
- That a screen is sent the right buttons, the right referrals, whether a referee's assignment is in force, and each page of the conversation whole and in order.
- That a message or a reason is saved as it was typed, and is shown beside the right author or referral.
- The rest of the page, including the drawing, the lists and the totals. The drawing's limits are tried on each size of ring up to twelve teams, on generated trails, and with the widest names in Chromium.
- Who gets which email, that each expiry and missed deadline is mailed once, also after a restart, and that a mail has only a line of news and a link.

test/largest_inputs.py, which needs Python 3.9, checks that the built server still answers after 10,000 of the longest replies, also for a team that has handed that request over, and to a search of those replies and the longest search of 5,000 requests. It also sends 1,000 requests from one account, 32 at a time, of which just 200 may be saved.

A list reads all of its requests to show one page, and the referees' totals read every request. With 50,000 requests waiting for one team's answer, a page of them took 0.10 s and the totals 0.01 s. For a team that no longer has a part, finding where a conversation stops goes through the messages that it may read, which took 0.01 s for 50,000. An open screen repeats that work after each save, and every two seconds, since a deadline may have passed. When 50,000 deadlines passed while the server was down, it showed them at once, and had queued and logged their mail within 30 s.

**Searching a list of 20,000 requests that each have five messages of 200 characters takes 0.15 s,** against 0.03 s with no search. With 500 bytes of short words it takes 0.7 s. slow/search_time.py measures those. There's no index, so the time grows with the text in the list, and an open screen repeats its search as it does its other queries. A conversation of 10,000 replies of 4,000 emoji, which is 160 MB, took 1 to 4 s, and the server ends a search with an error after 30 s.

## Reading the code

Start at src/custody.stet, which says how a request moves. src/office_hours.stet works out deadlines, and src/clocks.stet acts on them. src/state.stet and src/rules.stet have the saved data and its rules, and src/access.stet says who may see and do what. src/search.stet says what a search finds, and src/excerpt.stet cuts its excerpts. src/visibility.stet, src/privacy.stet and src/race.stet are only for proofs. The other files in src/ export what the screens in site/src/ call. site/src/ring.stet lays out the drawing, and site/src/name_lines.stet breaks its names.

The page uses Stet's look, data tables, dialogs, menus, tabs, toasts, multi-select, searchable select, avatars and icons. It leaves out these parts:

- **extra/zoomable,** since the drawing has a handful of teams and fits its column.
- **extra/sortable,** since a request can't be dragged to a team. That team has to accept it.
- **The combobox, for choosing a team.** Radio buttons show what every team handles side by side, and which would make a circle.
- **Tooltips and shortcuts,** since the buttons that move a request have words, and there are few of them.

## Putting it online
Stet's pages are experimental, and `stet doc KNOWN.pages` lists their known bugs.

Take a backup before upgrading from a build that has no deadlines. The new build opens the old data, but the old build won't start on what the new one has saved. Set the time zone straight away, since a deadline that was counted in UTC stays as it is. The zones' rules are built in, so rebuild with a newer Stet if your country changes its clocks.

For a hosting service, run `stet release --verify --target x86_64-linux-gnu` and then `stet deploy docker`, which adds a Dockerfile and out/backup. Ship everything in out/, and give it these settings. `stet doc DEPLOY BACKUPS` has the rest.
- HOST=0.0.0.0 serves other machines, and PORT is 8080 by default. HOSTS lists the names that people call it by, separated by commas, such as notes.example.com or a router's nas.lan or nas.fritz.box. The server refuses any other, apart from an address or a local name such as localhost.
- STET_BEHIND_PROXY=https says that a proxy in front of it handles TLS. With no proxy, as on a local network, set it to `none`. Passwords and cookies then travel unencrypted.
- DATA is the folder that it saves in, which has to be on a disk that lasts. After the first start, set DATA_THERE=1, so that it won't start empty if that disk is missing. Back it up with `out/backup --from FOLDER --to NEW_FOLDER`, and never with cp.
- ADMIN_EMAIL and ADMIN_PASSWORD add an admin. Use an address that's yours, since its mail can reset the password. If no admin can sign in, a new address adds another.
- SMTP is the mail relay's HOST:PORT, and SMTP_LOGIN is user:password@HOST if it needs a login. MAIL_FROM is the sender's address, and SITE_URL is where a mail's links lead.
