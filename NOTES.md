# Notes

## Open questions
- **Should a post be refused unless there's room to send it?** Today it isn't, so a burst of posts can fill memory with notices that are all stuck. None of those may be removed, and if there's no finished one either, only a higher `STET_MEMORY` gets them out.

## Rules that must always hold
1. Teammates get the same wording.
2. Nobody's wording changes after delivery, and nobody gets a notice twice.
3. A task completed before delivery never counts as a success.
4. Everyone who still needs the notice gets it by the final sending date, even when the trial is inconclusive.
5. The default is only passed over for a wording that did convincingly better, judged once, after the whole waiting period. If any did, the best of them wins.
6. Trial groups are made of whole teams, and are balanced by site and size. At each site, no group has two more teams than another. No group has over a quarter more people than another, rounded up.
7. An employee can't read anyone else's inbox, learn anything of anyone else from a reply, or say who has done the task.
8. Everyone on the roster whose record is withdrawn by `send_by` gets the notice, once only, unless a new record says that they're done.
9. A record only goes, or moves later, by a technician's withdrawal or with its whole notice. Uploads keep the earliest.
10. Removing a notice never costs anyone a sending, and changes nothing of any other notice.

## Other rules
- A notice can't be edited, or called off while it's open. It's still open at the very moment of `send_by`.
- For a day, a write that's repeated with its `idempotency-key` gets its first reply, even if its notice has been removed since. But a removal goes ahead without its key if there's no room for that, and its repeat then gets 404.
- Someone who changes teams after delivery keeps what they got, and counts for the team that they got it in. Anyone who hasn't got the notice yet gets their new team's wording.
- Teams have no ids, so a renamed team is recognized by its people. Those who need the notice get the wording that most of their teammates have, and a tie goes to the wording for the team's name. But when the trial ends, a team where more need the notice than have it goes by its name, so that one person who moves can't bring a losing wording to a large team. README.md gives the two limits of this.
- A winner need only beat the default, and not every other wording.
- A notice whose wait would run past the final sending date is refused. The wait is never cut short.
- Groups stay within a quarter of each other in size, however the lot falls. Teams that would break that stay out of the trial, so it can be smaller than `trial_percent` asks. If no set is left, the notice is refused.
- A leaver's inbox and token work again if their id returns to the roster.
- A task completed at the very moment of delivery counts as already done. One completed at the very end of the waiting period is a success.
- If two wordings beat the default with the same rate, the one listed first wins.
- A team has one site. Names and ids are compared exactly, so `Ann` isn't `ann`.
- Someone who joins a trial team after the notice was posted gets that team's wording when the trial ends, and isn't counted in it.
- Someone who gets their teammates' wording, and not the one for their team's name, is listed in a notice's deliveries under the name that one of those got it by.
- Someone who leaves the roster gets no more notices, and still counts in any trial that they were in.
- A withdrawal after `send_by` starts no sending, but one that's still waiting to be made reaches that person too.
- If the notice that an inbox's cursor names has been removed, the page begins with the next older one.
- An empty roster is refused.
