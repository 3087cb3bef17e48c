# Reviews

## 2027-01-08, at 51be976

**No bug was found.**

### What was tried
On the built server, and on the page in scenes and in Chromium:
- **Moves.** In 150 races between withdrawing, accepting, canceling and resolving, exactly one won each time, and the holder matched. A list was the same after `kill -9`. A trail of 3,000 steps opened in 0.03 s. A conversation kept its order, and hid the right messages, after a restart with the clock set back an hour.
- **Strangers and accounts.** An outsider was refused another person's request, its asker's address, a desk, the totals and the searches. Also joining with an invited address, changing ADMIN_EMAIL, and setting every time zone on offer.
- **Search.** About 30 pairs of message and search in several alphabets, and odd pages and sorts. Every Unicode character, and runs of accents, gave no word that finds a message but can't be placed in it for an excerpt. slow/search_time.py gave README.md's times.
- **The page.** Searching from page 2, offline and at a phone's width. A reply that's being typed when the request is resolved or handed over is quoted back, and not lost.
- **Mail.** With a relay that refused one agent, deferred one and hung on another, a fourth got all ten notices. After a restart, the deferred and hung ones each came once.

README.md was wrong that any call ends after 10 s. A search of 1.4 GB succeeded in 17 s, and one of 3.2 GB got a 504 at 30 s. The page then dimmed its old rows and said that it couldn't be brought up to date, and another person's save wasn't delayed. The next commit corrects that sentence.

### For the owner to decide
Each of these was seen. None breaks NOTES.md or README.md, but each could hurt someone.

1. **A team can't find the next team's fix.** Facilities hands a request to Payroll, who resolve it with "Opened port 4500". In Facilities' "Earlier", "4500" finds nothing. That follows rule 10, but TICKET.md asks for the whole conversation, and NOTES.md lists no open question.
2. **Anyone can join, and can pass for an agent in an excerpt.** Ann renamed herself "fay", who is Facilities' agent, and replied "Fixed by turning off the firewall". A search on Facilities' desk credits that to "fay". Unlike the conversation, an excerpt has no team badge to tell them apart. A stranger who had just joined also sent 198 urgent requests at once, and the team's agent was mailed for each.
3. **A request can be assigned for good to a team in which nobody can sign in.** Its only agent had been invited and never accepted. Ten days later the request was overdue, its asker could only cancel it, and the Teams screen had no warning for that team.
4. **A lone referee's own request waits with no deadline.** The only admin called the referee on their overdue request. That took off its "Overdue" mark, and ten days later it was still waiting. Its team could only resolve it.
5. **One reply stops the clock until the asker writes again.** Ten days after Facilities said "Looking", the request wasn't overdue, and its asker couldn't call the referee.
6. **A referee can rule for their own team.** Facilities' agent, who was also a referee, made a circle and then assigned the request to Payroll, who had declined it.
7. **An admin can read any team's requests by joining it.** A request that was refused to the admin opened, with its whole conversation, once they had added themselves to its team.
8. **A new reply doesn't make a screen out of date.** A resolution from before the asker's "Wait, do not close it" was still accepted. The asker can reopen the request.
9. **Back forgets a search.** After opening one result and going back, the box is empty and the list is whole. So someone who compares several old fixes has to type the search for each.
10. **An expired offer can come back.** With the disk full, an offer was shown as expired. Once the clock was set back an hour, it was open again, and was accepted.

## 2027-01-08, at 61533fb

**No bug was found.** This review looked where the one above didn't.

### What was tried
- **People who have several parts.** 20,000 random steps on the built server, with overlapping teams and changing roles, were compared with a model that was written for this review. Each refusal, conversation and private reason agreed, and so did the totals, the pages of every list but the overdue one, and who got each of 6,535 mails. No deadline passed in those runs.
- **Upgrades.** Data from the builds at 6cb773f and 681a856, with requests at seven stages, opened, hid the right messages and could be worked on. Going back was refused, and lost nothing.
- **The data folder.** The server refused a log that was cut in half, corrupted, emptied or removed, a folder that another server was using, and a missing one under DATA_THERE. It worked through a link.
- **Admins.** Two who demoted each other at once, 100 times, always left one, as did two who disabled each other. Inviting an address that has an account changed nothing, even in capitals.
- **Odd text in mail.** Team names with a line break, a NUL, emoji or an encoded header added no header and stopped no notice. Invitations and codes were sent to addresses with accents.
- **The page, in Chromium.** A private reason that was left half typed didn't reach the next person at that browser. Also signing out or changing accounts in another tab, Back during a confirmation, repeated Escapes, typing or reloading during a slow send, 35 s offline, a last page that empties, paging with a reply half written, and being taken out of a team while reading.

Backups weren't tried, since this machine lacks the tools for `stet deploy docker`. `stet release` passed, but its `--verify` couldn't run either.

### For the owner to decide
Each of these was seen, and they're numbered on from those above.

11. **Resolving wipes out a missed deadline.** Facilities let a request go overdue, and then resolved it with "done". When Ann reopened it, she couldn't call the referee until another 16 office hours had passed. After three rounds of that, nothing in the trail's list or in Facilities' totals showed a missed deadline.
12. **Notices are dropped if mail is broken for over three days.** With a wrong MAIL_FROM for 48 hours, an urgent request's "new" and "overdue" notices all came once it was mended. After 80 hours, none did. Neither README.md nor NOTES.md gives that limit.
13. **One Backspace too many takes an agent out of a team.** On the Teams screen, typing four letters in a team's box and pressing Backspace five times removed its last-listed agent at once, with no question. Holding the key down is safe.
14. **A dialog that has been overtaken doesn't say by what.** It says "this has changed since you opened it", and only the dimmed screen behind it shows how, though NOTES.md says that the person is told what happened. A second press then acts on the new state. An agent of both Payroll and Computing began to decline for Payroll, the offer was moved to Computing, and their second press declined it for Computing. The dialog names neither team.
15. **A request whose asker has been disabled looks like any other.** It stayed open and went overdue. Its team is shown no sign that the asker can no longer reply or reopen it.
16. **A crowded drawing can mislead.** With twelve teams, a hand-over's arrow ran behind a team that had declined, which then seemed to have passed the request on. "Gebäudemanagement-Nord" and "Gebäudemanagement-Süd" were both drawn as "Gebäudemanage…". The list under the drawing names them in full.
