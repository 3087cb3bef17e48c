# Notes

## Open questions
None.

## Rules that always hold
1. An open request has exactly one owning team, even if an offer is withdrawn, or expires, just as it's accepted.
2. A request stays with its team until an agent of the team that it's offered to accepts it, or a referee assigns it.
3. Only the team that has a request can offer it, withdraw the offer or resolve it. Only the team that it's offered to can answer.
4. Offering a request to a team that already held it, declined it or let an offer of it expire sends it to the referee, where it stays until it's assigned or closed. No team gets a request back unless a referee says so. Once a request has reached the referees, whenever it's open it's either waiting for a referee or assigned by one, unless it was reopened before this rule came in.
5. A referee's assignment can't be passed on, even if the request is resolved and then reopened.
6. The asker always sees who holds their request, and never sees a private reason.
7. Nobody sends, cancels or reopens a request, calls the referee, or writes a message, in someone else's name or another team's, and nobody handles or referees their own.
8. No request is deleted, and nothing in its trail or its conversation is rewritten. The trail only says what happened.
9. Only an admin changes the teams, their agents, people's roles and the office's time zone.
10. Nothing written in a conversation after a team's part last ended is shown to anyone on account of being in that team. A team *has a part* while it's the holder, even of a closed request, or has the offer, which ends at its deadline. Being named in a circular offer gives none.
11. Nobody exceeds their allowance, even by sending several things at once. An account has 200 for each calendar day in UTC. Each request that it sends uses one, and so does each reply on a request of its own, whatever its role.
12. No offer expires before its deadline, or is accepted, declined or withdrawn from then on, even if the server was down.
13. A request first *reaches the referees* only by a circle, or by its own asker's call while it's overdue. An assigned one never waits for them again.
14. No clock ever changes who holds a request, or closes it.
15. A search finds each request on its list that has all of its words in the number, title, asker or team, whatever the messages say. A list with no search has all of its requests, and no excerpts.
16. An excerpt is the true words of one of that request's messages, beside the name of whoever wrote it.
17. A dialog never acts for any team but the one that it names.
18. A request is only sent, put on offer or assigned to a team that has an agent, besides the asker, who can sign in. A circular offer goes to the referee either way.
19. Nobody is taken out of a team on the Teams screen until the admin has confirmed it.

| Person | Sees | Does |
|-|-|-|
| Anyone signed in | The teams. Their own requests, with the trail and the conversation | Sends a request, replies, cancels it, and reopens it once it's resolved. Calls the referee while it's overdue, unless it has been assigned |
| An agent of a team | Each request that the team has held or been offered, with its trail. The whole conversation while the team has a part, and otherwise what was written before that last ended. The reasons in referrals to or from the team | Replies, resolves, offers and withdraws while the team holds it. Accepts or declines an offer to the team |
| A referee | Each request that has reached the referees, with its whole conversation and all its reasons. Each team's totals | Picks the team that must finish it |
| An admin | What a referee sees, and everyone's email address | What a referee does. Sets up teams, and can join any. Sets the time zone. Gives roles, and invites and disables people |

## Other rules
- Anyone who can reach the app and confirm an email address may join. They get no team and no role. share/joining.stet can make it by invitation only.
- Someone who has only been invited can be made an agent or a referee, and is mailed as one. Until they accept, the Teams screen marks them "invited", and they don't count towards a team's being able to take a request or work on one.
- A team can be renamed, but not deleted. No two teams share a name.
- Someone can be an agent of several teams. Disabling their account takes them out of all of them.
- On their own request, an agent or a referee is only the asker. So if an office has one referee and their own request reaches the referees, it waits, with its team, until that team resolves it or a second referee is named.
- A request is on offer to one team at a time. A withdrawn offer counts as neither held nor declined, so it can be made again.
- An agent of both teams may accept their own offer.
- A circular offer can't be accepted, declined or withdrawn. While the referee decides, the request stays with its team.
- The team that holds a request can resolve it at any time, which ends any offer or wait for the referee.
- A reopened request goes back to the team that resolved it, with its trail. A canceled one can't be reopened.
- If it was resolved while it waited for a referee, reopening puts it back before the referees, and mails them as well as its team. The trail gains only the reopening. One that an older build reopened stays free of the referees, even if it's resolved and reopened again, until it next circles or its asker calls them.
- A team that has no such agent as rule 18 needs is shown in the team pickers as "No agent available". It keeps what it holds or has been offered.
- Taking an agent out, by a key or by the ×, asks first, naming the agent and the team. Adding one asks nothing.
- To retire a team, take out its agents. It keeps any requests that it holds, and the Teams screen warns of those.
- Beyond the allowance, a request or a reply is refused with "You've reached today's limit of 200 requests and replies." Nothing is saved or mailed, and what was typed stays in the form.
- A refused attempt uses none of the allowance, and a restart gives none back. Canceling, reopening, calling the referee and work on other people's requests are never counted or limited.
- Requests are numbered from 1 across the office, so a number shows how many came before it.
- A referee may pick any team, including the one that holds the request and one that has never seen it.
- A referee may rule on a request that their own team has handled. The trail names whoever ruled.
- Offering, declining and assigning each need a private reason. Resolving and reopening each need a message.
- A private reason is read only by the two teams in that referral, and by the referees once the request has reached them.
- A move that's made from an out-of-date screen, dialog or confirmation is refused, and the person is told the latest step, as in "Nothing was changed, because Facilities offered this request to Payroll first." What was typed stays, and a further press may go through.
- The dialogs for declining, offering and resolving name the team whose move it was when they opened. While that move is another team's, every press is refused in those same words.
- Once something has been entered in a dialog, Escape or a click outside asks before discarding it. Its Cancel button doesn't ask.
- While a request is open, the team that it's on offer to can reply too, and so can a referee while it waits for one.
- A request's screen shows the latest 100 messages that its reader may read, and pages back through the rest. Someone in several teams reads what any of them may.
- Whoever can't read the whole conversation is told "Later messages aren't shown to your team", whether or not there are any. Hidden messages make no difference to their lists, searches, excerpts, marks or paging.
- A resolution that ends an offer comes after that offer, so the team that had the offer doesn't read it.
- A message that an older build saved is placed by its time. One from the very millisecond in which a team's part ended is hidden from that team, unless it's the question.
- Open requests are listed urgent first, and then oldest first. A request keeps its place in line when it changes teams.
- A desk marks a request "Needs a reply" while its latest message is the asker's.
- Email tells a team of new requests, offers and answers, the referees of each circle, and the asker of each reply, hand-over, circle and resolution. It has a number and a link, and never a title, a message or a reason.
- The asker's reply is mailed to the team that holds the request, and also to the team that has the offer, or to the referees while it waits for them. Each person gets it once, and the asker never does.
- The drawing breaks a team's name between words or after a hyphen, and inside a word only if that's too wide for a line. README.md gives its limits.
- People can change their own name, and names needn't be unique. A trail shows people and teams by the names that they have now.
- A request's screen shows the email address of the asker's account beside their name, to everyone who may open it. No other address is shown there.

### Searching
- A list's box says "Search requests and messages". A request is found when each word is in its number, title, asker or team, or in one of its messages, however far back. Different words may be in different places, but no word runs from one message into the next.
- Only the messages that the searcher may read are searched, by rule 10. So a team doesn't find a request by what was written after its part last ended, even in its "Earlier" list.
- Case and accents are ignored, and part of a word is enough. Only a search's first 500 bytes count, which is more than any title has. The names of messages' authors aren't searched, and nor are private reasons.
- Finds are counted and paged together, in the order that the list has with no search.
- If the number, title, asker and team lack some of the words, the row has an excerpt from the latest readable message that has any of those. That's its author's name, and up to 120 characters of the message. Each run of line breaks and spaces among those is shown as one space, though the conversation keeps them.
- An excerpt is centered on the first of those words that its message has, or begins with that word if it's too long to fit. A "…" shows where the message goes on, and isn't one of the 120.

### Deadlines
- A team gets 16 office hours, or 4 if the request is urgent. Office hours are 09:00 to 17:00, Monday to Friday, in the office's time zone, which is UTC until an admin sets it. Holidays are ordinary days.
- A deadline is the earliest moment when those hours are used up, and is fixed when its clock starts. Screens show its day and time, to the minute, in the zone that the office has now, and name that zone.
- An offer's clock starts when it's made, and replies don't affect it. Whoever sees an offer sees its deadline, on the trail too once it has ended.
- At its deadline an offer expires, and the request stays with its holder. The trail says "Payroll didn't answer in time", dated at the deadline, with no person or reason. Both teams are mailed once. A screen from before then is out of date.
- The holder owes the asker an answer. A fresh clock starts when a request is sent, accepted, assigned or reopened, and the asker's reply starts one if none is running. It stops when the holding team replies, or the request closes or goes to the referee. None runs while it waits for a referee. Offers, and other people's replies, don't affect it.
- From that deadline until the clock stops, the request is marked "Overdue" on its screen and in lists, whose order is unchanged. Only those who read the whole conversation are shown this deadline or mark.
- The holder's agents and the asker are mailed once for each missed deadline, even if the answer comes before that mail has gone.
- "Call the referee" first asks the asker to confirm that referees and admins will read the conversation, and needs no message. Any offer ends, and counts as neither declined nor expired. The referees and the holder's agents are mailed.
- After a call, a request is treated as one that has circled, but no screen, drawing, mail or total calls it a circle. The trail says "Ann called the referee, as Facilities hadn't answered in time", to everyone who may open the request.
- The referees' screen also lists the assigned requests that are overdue, earliest deadline first. Those stay with their teams, and in the settled list.
- In a team's totals, "Let expire" is apart from "Declined", and "Overdue now" also counts requests that referees can't open.
- Nothing that an older build saved is timed until something next starts a clock, so an offer that was already waiting doesn't expire.
