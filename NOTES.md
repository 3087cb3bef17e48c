# Notes

## Rules that always hold
1. **One owner.** An open request has exactly one owning team, even if an offer is withdrawn, or expires, just as it's accepted. It stays with that team until an agent of the team that it's offered to accepts it, or a referee assigns it. No clock ever changes who holds it, or closes it.
2. **Reaching the referees.** A request first *reaches the referees* only by a circle, or by its own asker's call while it's overdue. A *circle* is an offer to a team that already held it, declined it or let an offer of it expire, and always goes to the referee, so no team gets a request back unless a referee says so. From then on, whenever it's open, it's either waiting for a referee or assigned by one. The one exception is a request that an older build reopened. That stays free of the referees, even if it's resolved and reopened again, until it next circles or its asker calls them.
3. **An assignment is final.** The request can't be passed on, and never waits for the referees again, even if it's resolved and then reopened.
4. **Everyone keeps to their own part,** which the table below gives. Nobody acts or writes in someone else's name or another team's. On their own request, an agent or a referee is only the asker.
5. **The asker** always sees who holds their request, and never sees a private reason.
6. **A team reads no further than its part.** Nothing written in a conversation after a team's part last ended is shown to anyone on account of being in that team. Nor does it make any difference to their lists, searches, excerpts, marks or paging. A team *has a part* while it's the holder, even of a closed request, or has the offer. Being named in a circular offer gives none.
7. **The record stands.** No request is deleted, and nothing in its trail or its conversation is rewritten. The trail only says what happened.
8. **An offer ends at its deadline.** It doesn't expire before then, and isn't accepted, declined or withdrawn from then on, even if the server was down.
9. **A request only goes where someone can work on it.** It's only sent, put on offer or assigned to a team that has an agent, besides the asker, who can sign in. Someone who has only been invited can't. The team pickers show any other team as "No agent available". A circular offer goes to the referee either way.
10. **Nobody exceeds their allowance,** even by sending several things at once, or after a restart. An account has 200 for each calendar day in UTC, whatever its role. Each request that it sends uses one, and so does each reply on a request of its own. Nothing else is counted or limited, and a refused attempt uses none. Beyond that, a request or a reply is refused with "You've reached today's limit of 200 requests and replies." Nothing is saved or mailed, and what was typed stays in the form.
11. **A search** finds each request on its list that has all of its words in the number, title, asker or team, whatever the messages say. A list with no search has all of its requests, and no excerpts.
12. **An excerpt** is the true words of one of that request's messages, beside the name of whoever wrote it.
13. **A dialog never acts for any team but the one that it names.** The dialogs for declining, offering and resolving name the team whose move it was when they opened. While that move is another team's, every press is refused as out of date.
14. **Nobody is taken out of a team on the Teams screen until the admin has confirmed it,** whether by a key or by the ×. The question names the agent and the team.

| Person | Sees | Does |
|-|-|-|
| Anyone signed in | The teams. Their own requests, with the trail and the conversation | Sends a request, replies, cancels it, and reopens it once it's resolved. Calls the referee while it's overdue, unless it has been assigned |
| An agent of a team | Each request that the team has held or been offered, with its trail. The whole conversation while the team has a part, and otherwise what was written before that last ended. The private reasons in referrals to or from the team | Replies, resolves, offers and withdraws while the team holds it. Replies, accepts or declines while the team has the offer |
| A referee | Each request that has reached the referees, with its whole conversation and all its private reasons. Each team's totals | Replies while it waits for a referee, and picks the team that must finish it |
| An admin | What a referee sees, and everyone's email address | What a referee does. Sets up the teams and their agents, and can join any. Sets the time zone. Gives roles, and invites and disables people, other admins included |

## Other rules

### People and teams
- Anyone who can reach the app and confirm an email address may join. They get no team and no role. share/joining.stet can make it by invitation only.
- Someone who has only been invited can be made an agent or a referee, and is mailed as one. Until they accept, the Teams screen marks them "invited".
- Someone can be an agent of several teams, and reads what any of them may. Disabling their account, or withdrawing their invitation, takes them out of all of them and stops their mail.
- People can change their own name, and names needn't be unique. A trail shows people and teams by the names that they have now.
- A request's screen shows the email address of the asker's account beside their name, to everyone who may open it, and shows no other address.
- A team can be renamed, but not deleted. No two teams share a name.
- To retire a team, take out its agents. It keeps what it holds or has been offered, and the Teams screen warns of the requests that it holds and nobody can work on.

### Moves
- Offering, declining and assigning each need a private reason. Resolving and reopening each need a message.
- A request is on offer to one team at a time. A withdrawn offer counts as neither held nor declined, so it can be made again.
- An agent of both teams may accept their own offer.
- A circular offer can't be accepted, declined or withdrawn.
- The team that holds a request can resolve it at any time, which ends any offer or wait for the referee. The team that had the offer doesn't read that resolution.
- A reopened request goes back to the team that resolved it, with its trail, which gains only the reopening. A canceled one can't be reopened.
- A referee may pick any team, including the one that holds the request and one that has never seen it.
- A referee may rule on a request that their own team has handled. The trail names whoever ruled.
- If an office has one referee and their own request reaches the referees, it waits until its team resolves it or a second referee is named.
- A move that's made from an out-of-date screen, dialog or confirmation is refused, and the person is told the latest step, as in "Nothing was changed, because Facilities offered this request to Payroll first." What was typed stays, and a further press may go through.

### Deadlines
- A deadline is the earliest moment when a team's office hours for answering are used up, and is fixed when its clock starts. Screens show its day and time, to the minute, in the zone that the office has now, and name that zone.
- An offer's clock starts when it's made, and replies don't affect it. Whoever sees an offer sees its deadline, on the trail too once it has ended.
- When an offer expires, the trail says "Payroll didn't answer in time", dated at the deadline, with no person or reason. A screen from before then is out of date.
- The holder owes the asker an answer. A fresh clock starts when a request is sent, accepted, assigned or reopened, and the asker's reply starts one if none is running. It stops when the holding team replies, or the request closes or goes to the referee. None runs while it waits for a referee. Offers, and other people's replies, don't affect it.
- From that deadline until the clock stops, the request is marked "Overdue" on its screen and in lists. Only those who read the whole conversation are shown this deadline or mark.
- "Call the referee" first asks the asker to confirm that referees and admins will read the conversation, and needs no message. Any offer ends, and counts as neither declined nor expired.
- After a call, a request is treated as one that has circled, but no screen, drawing, mail or total calls it a circle. The trail says "Ann called the referee, as Facilities hadn't answered in time", to everyone who may open the request.
- The referees' screen also lists the assigned requests that are overdue, earliest deadline first. Those are in the settled list too.
- In a team's totals, "Let expire" is apart from "Declined", and "Overdue now" also counts requests that referees can't open.
- Nothing that an older build saved is timed until something next starts a clock, so an offer that was already waiting doesn't expire.

### Screens
- Requests are numbered from 1 across the office, so a number shows how many came before it.
- Open requests are listed urgent first, and then oldest first, whether or not they're overdue. A request keeps its place in line when it changes teams.
- A desk marks a request "Needs a reply" while its latest message is the asker's.
- A request's screen shows the latest 100 messages that its reader may read, and pages back through the rest.
- Whoever can't read the whole conversation is told "Later messages aren't shown to your team", whether or not there are any.
- A message that an older build saved is placed by its time. One from the very millisecond in which a team's part ended is hidden from that team, unless it's the question.
- Once something has been entered in a dialog, Escape or a click outside asks before discarding it. Its Cancel button doesn't ask.
- The drawing breaks a team's name between words or after a hyphen, and inside a word only if that's too wide for a line.

### Searching
- A list's box says "Search requests and messages". A request is found when each word is in its number, title, asker or team, or in a message that the searcher may read, however far back. Different words may be in different places, but no word runs from one message into the next.
- Case and accents are ignored, and part of a word is enough. Only a search's first 500 bytes count, which is more than any title has. The names of messages' authors aren't searched, and nor are private reasons.
- Finds are counted and paged together, in the list's usual order.
- If the number, title, asker and team lack some of the words, the row has an excerpt from the latest readable message that has any of those. That's up to 120 characters of the message, with each run of line breaks and spaces shown as one space.
- An excerpt is centered on the first of those words that its message has, or begins with that word if it's too long to fit. A "…" shows where the message goes on, and isn't one of the 120.

### Mail
- Email tells a team of new requests, offers and answers, the referees of each circle, and the asker of each reply, hand-over, circle and resolution. It has a number and a link, and never a title, a message or a reason.
- The asker's reply is mailed to the team that holds the request, and also to the team that has the offer, or to the referees while it waits for them. Each person gets it once, and the asker never does.
- The referees and the holder's agents are mailed of a call, and of a reopening that puts a request back before the referees.
- Both teams are mailed once when an offer expires.
- The holder's agents and the asker are mailed once for each missed deadline, even if the answer comes before that mail has gone.
