# Notes

## Open questions
None.

## Rules that must always hold
1. Teammates get the same wording, in the same text, even if it's corrected between their deliveries.
2. Nobody's wording changes after delivery, even by a correction, and nobody gets a notice twice.
3. A task completed before delivery never counts as a success.
4. Everyone who still needs the notice gets it by the final sending date, even when the trial is inconclusive.
5. The default is only passed over for a wording that did convincingly better, judged once, after the whole waiting period. If any did, the best of them wins.
6. Trial groups are made of whole teams, and are balanced by site and size. At each site, no group has two more teams than another. No group has over a quarter more people than another, rounded up. Within a set, the lot is fair.
7. An employee can't read anyone else's inbox, learn anything of anyone else from a reply, or say who has done the task.
8. Everyone on the roster whose record is withdrawn by `send_by` gets the notice, once only, unless a new record says that they're done.
9. A record only goes, or moves later, by a technician's withdrawal or with its whole notice. Uploads keep the earliest.
10. Removing a notice never costs anyone a sending or a reminder, and changes nothing of any other notice.
11. Each reminder reaches exactly those who are due it, once, even across a crash. They're the people on the roster who have the notice and no record as it's sent, and got neither the notice nor a reminder of it less than 99% of `quiet_seconds` before.
12. A reminder never reaches someone who's recorded as done. It never goes before its time, the verdict, a sending of its notice that's due, or a reminder that's ahead of it in the report.
13. A reminder delivers the notice to nobody. It changes nobody's wording or time of delivery, and no record or verdict.
14. Paging through an inbox never repeats a message, and only misses one that was removed, or reached the top, meanwhile.
15. Only an author corrects a wording, and no later than `send_by`. From then on the notice goes out with the corrected text, except where that would break rule 1.
16. A correction sends nothing. It changes no label, title, other wording, trial group, record or verdict, nor when anything is sent.
17. A correction that got its 200 survives a crash, and one that's refused changes nothing.
18. A wording is never called convincing unless the exact test on the teams' real rates says so.
19. A record with no date marks nobody as done, and costs no other record.

## Other rules
- A post isn't refused for lack of room to send it later. So a burst of posts can fill memory with notices that are all stuck, and then only a higher `STET_MEMORY` gets them out.
- Only the subjects and bodies of a notice can be edited, and it can't be called off while it's open. It's still open at the very moment of `send_by`.
- Someone whose teammates on today's roster have their wording gets the version of it that most of those have, and the newest on a tie. Anyone else gets the latest. But when the trial ends, a team outside it where more need the notice than have it gets the latest, so that one person who moves can't bring a typo to a large team.
- In a correction, a `subject` or a `body` that's null counts as left out. One that's both too late and for an unknown label is `unknown_wording`.
- For a day, a write that's repeated with its `idempotency-key` gets its first reply, even if its notice has been removed since. But a removal, or a reminder's cancellation, goes ahead without its key if there's no room for that, and its repeat then gets 404.
- Someone who changes teams after delivery keeps what they got, and counts for the team that they got it in. Anyone who hasn't got the notice yet gets their new team's wording.
- Teams have no ids, so a renamed team is recognized by its people. Those who need the notice get the wording that most of their teammates have, and a tie goes to the wording for the team's name. But when the trial ends, a team where more need the notice than have it goes by its name, so that one person who moves can't bring a losing wording to a large team. README.md gives the two limits of this.
- A winner need only beat the default, and not every other wording.
- A notice whose wait would run past the final sending date is refused. The wait is never cut short.
- Groups stay within a quarter of each other in size, however the lot falls. Teams that would break that stay out of the trial, so it can be smaller than `trial_percent` asks. If no set is left, the notice is refused. A closer match stays out for the same reason, even if the lot that was drawn would have allowed it.
- A set is made closer by swapping one team at a time, for another of its site. So with three wordings, teams of 8, 8, 10, 10 and 10 give 8, 8 and 10, and teams of 4, 5 and 5 at three sites may give 4 with 5.
- A leaver's inbox and token work again if their id returns to the roster.
- A task completed at the very moment of delivery counts as already done. One completed at the very end of the waiting period is a success.
- A record's time is kept to the microsecond, and the server's own times are rounded down to the millisecond. So a record is only `in_the_future` from the next millisecond on, and one that's later in the millisecond of its delivery counts as after it.
- If two wordings beat the default with the same rate, the one listed first wins.
- A team has one site. Names and ids are compared exactly, so `Ann` isn't `ann`.
- Someone who joins a trial team after the notice was posted gets that team's wording when the trial ends, and isn't counted in it.
- Someone who gets their teammates' wording, and not the one for their team's name, is listed in a notice's deliveries under the name that one of those got it by.
- Someone who leaves the roster gets no more notices, and still counts in any trial that they were in.
- A withdrawal after `send_by` starts no sending, but one that's still waiting to be made reaches that person too.
- An inbox's cursor is a place in its order. If the message that was there has been removed or reminded, the page begins with the next older one.
- A reminder whose `at` was missing or past shows the time that it was scheduled as its `at`.
- Reminders that have been sent count toward a notice's ten. One that's both too early and one too many is `trial_running`.
- Someone whose last arrival was exactly 99% of `quiet_seconds` ago is reminded.
- If the clock is set back, an arrival that now lies in the future counts as just now, and a reminder doesn't move a message's latest arrival back.
- A time after the year 9999 that's already saved is shown as `9999-12-31T23:59:59.999Z`, but keeps its real value. So does the end of a wait that runs that long.
- A blank `?status=`, `?team=` or `?site=` filters nothing.
- An empty roster is refused.
