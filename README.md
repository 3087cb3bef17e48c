# No More Passing It Around

An internal help desk. You send a request to whichever team seems right, and it stays with them until they resolve it or another team accepts it. You always see who holds it, and a drawing of where it's been. If it's offered to a team that already held or declined it, a referee picks the team that must finish the job.

[NOTES.md](NOTES.md) says who may see and do what, and lists the open questions.

## Starting it

    ADMIN_EMAIL=you@example.com ADMIN_PASSWORD=choose-a-password stet run --watch

That needs Node 22.15 or later. Open http://127.0.0.1:8081 and sign in. Then:

1. Under **People**, invite your colleagues, or let them join. Make one a referee. Until mail is set up, the server prints each invitation, code and notice.
2. Under **Teams**, add each team and its agents.

Nobody can handle their own request, so trying it takes at least two accounts. Admins are referees too, can put themselves in any team, and can demote or disable each other.

## What's proved

`stet prove` shows that no mutation can break these. The server also checks them before it saves any change.

- Every request has exactly one owning team, and that team exists.
- A request only changes hands when an agent of the team that it's offered to accepts, or when a referee assigns one that's waiting for them.
- Once a referee has assigned a request, it never changes hands again.
- Only the holding team offers, withdraws or resolves, only the team that has the offer answers it, and only the asker cancels or reopens. The asker makes no other move.
- No request, step of its trail, message or reason is ever removed or rewritten.

These are proved of the function that decides. That the queries and mutations use it rightly is only tested.

- An offer goes to the referee exactly when its team has already held or declined the request. So only a referee can give a team such a request (`Custody.after`).
- The asker can always fetch their own request (`access.request`).
- The asker is never given a private reason, even if they're an agent or a referee (`access.reason`). The compiler checks that only this function and `access.messages` can open a private row.

The proofs take Stet's store on trust.

## What's only tested

`stet test` covers these, mostly by running the real page and server as several people.

- That each permitted move is accepted. Every run of nine moves among three teams is compared with a plain model.
- That of a withdrawal and an acceptance that race, exactly one succeeds and the other person is told why. Out-of-date screens, lost replies, crashes and restarts are tried too.
- Which teams and referees see a request, and which of them read each reason.
- That only admins change teams and roles. For teams, that's also checked on every change.
- Everything on the page, including the drawing, the lists and the totals, and who gets which email.

It hasn't been measured with a large history. A list reads all of its requests to show one page, and the referees' totals read every request.

## Reading the code

Start at src/custody.stet, which says how a request moves. src/state.stet and src/rules.stet have the saved data and its rules, and src/access.stet says who may see and do what. The other files in src/ export what the screens in site/src/ call. site/src/ring.stet lays out the drawing.

The page uses Stet's look, data tables, dialogs, menus, tabs, toasts, multi-select, avatars and icons. It leaves out these parts:

- **extra/zoomable,** since the drawing has a handful of teams and fits its column.
- **extra/sortable,** since a request can't be dragged to a team. That team has to accept it.
- **The combobox, for choosing a team.** Radio buttons show what every team handles side by side, and which would make a circle.
- **Tooltips and shortcuts,** since the buttons that move a request have words, and there are few of them.

## Putting it online
Stet's pages are experimental, and `stet doc KNOWN.pages` lists their known bugs.

For a hosting service, run `stet release --verify --target x86_64-linux-gnu` and then `stet deploy docker`, which adds a Dockerfile and out/backup. Ship everything in out/, and give it these settings. `stet doc DEPLOY BACKUPS` has the rest.
- HOST=0.0.0.0 serves other machines, and PORT is 8080 by default. HOSTS lists the names that people call it by, separated by commas, such as notes.example.com or a router's nas.lan or nas.fritz.box. The server refuses any other, apart from an address or a local name such as localhost.
- STET_BEHIND_PROXY=https says that a proxy in front of it handles TLS. With no proxy, as on a local network, set it to `none`. Passwords and cookies then travel unencrypted.
- DATA is the folder that it saves in, which has to be on a disk that lasts. After the first start, set DATA_THERE=1, so that it won't start empty if that disk is missing. Back it up with `out/backup --from FOLDER --to NEW_FOLDER`, and never with cp.
- ADMIN_EMAIL and ADMIN_PASSWORD add an admin. Use an address that's yours, since its mail can reset the password. If no admin can sign in, a new address adds another.
- SMTP is the mail relay's HOST:PORT, and SMTP_LOGIN is user:password@HOST if it needs a login. MAIL_FROM is the sender's address, and SITE_URL is where a mail's links lead.
