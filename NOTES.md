# Notes

## Open questions
None.

## Rules that must always hold
1. Teammates get the same wording, in the same text, even if it's corrected between their deliveries.
2. Nobody's wording changes after delivery, and nobody gets a notice twice.
3. A task completed before delivery never counts as a success.
4. Everyone who still needs the notice gets it by the final sending date, even when the trial is inconclusive. That includes anyone on the roster whose record is withdrawn by then, unless a new record says that they're done.
5. A wording is only called convincing if the exact test on the teams' real rates says so, judged once, after the whole wait. The default is only passed over for a wording that did convincingly better. If any did, the best of them wins.
6. Trial groups are made of whole teams. At each site, no group has two more teams than another. No group has over a quarter more people than another, rounded up. Within a set, the lot is fair.
7. An employee can't read anyone else's inbox, learn anything of anyone else from a reply, or say who has done the task.
8. Uploads keep each person's earliest record, which only goes, or moves later, by a technician's withdrawal or with its whole notice. A record with no date marks nobody as done, and costs no other record.
9. Removing a notice never costs anyone a sending or a reminder, and changes nothing of any other notice.
10. Each reminder reaches exactly those who are due it, once, even across a crash. They're the people on the roster who have the notice and no record as it's sent, and got neither the notice nor a reminder of it less than 99% of `quiet_seconds` before.
11. A reminder never goes before its time, the verdict, a sending of its notice that's due, or a reminder that's ahead of it in the report. It adds or changes no delivery, record or verdict.
12. Paging through an inbox never repeats a message, and only misses one that was removed, or reached the top, meanwhile.
13. Only an author corrects a wording, and no later than `send_by`. From then on the notice goes out with the corrected text, except where that would break rule 1. A correction sends nothing, and changes nothing but that text. One that got its 200 survives a crash, and one that's refused changes nothing.

## Other rules

### The roster and the trial's teams
- An empty roster is refused. A team has one site. Names and ids are compared exactly, so `Ann` isn't `ann`.
- Groups stay within a quarter of each other however the lot falls. Teams that would break that stay out of the trial, so it can be smaller than `trial_percent` asks. A closer match stays out for the same reason, even if the lot that was drawn would have allowed it.
- A set is made closer by swapping one team at a time, for another of its site. So with three wordings, teams of 8, 8, 10, 10 and 10 give 8, 8 and 10, and teams of 4, 5 and 5 at three sites may give 4 with 5.

### When teams change
- Someone who changes teams after delivery keeps what they got, and counts for the team that they got it in. Someone who leaves the roster gets no more notices, and still counts in any trial that they were in.
- Someone who joins a trial team during the wait gets the notice with the verdict, and isn't counted in the trial.
- Those who need the notice get the wording that most of their present teammates have, and a tie goes to the wording for the team's name. If that isn't the one for its name, they're listed in the deliveries under the name that one of those teammates got it by.
- They get the text of that wording that most of their teammates have, and the newest on a tie. If no teammate has that wording, they get the latest.
- In the sending that comes with the verdict, a team where more need the notice than have it gets the wording for its name, and the latest text if that name isn't in the trial. Later sendings make no such exception. So after the verdict, one person who moves can bring their wording, and its typo, to a large new team.

### Records and the verdict
- The verdict goes by the server's clock, and by the records saved by then. The report doesn't show that an upload was late or refused, and a verdict made while the clock was ahead isn't undone.
- A task completed at the very moment of delivery counts as already done. One completed at the very end of the wait is a success.
- A record's time is kept to the microsecond, and the server's own times are rounded down to the millisecond. So a record is only `in_the_future` from the next millisecond on, and one that's later in the millisecond of its delivery counts as after it.
- A withdrawal after `send_by` starts no sending, but one that's still waiting to be made reaches that person too.

### Reminders
- A reminder whose `at` was missing or past shows the time that it was scheduled as its `at`.
- Reminders that have been sent count toward a notice's ten. One that's both too early and one too many is `trial_running`.
- If the clock is set back, an arrival that now lies in the future counts as just now, and a reminder doesn't move a message's latest arrival back.

### Requests and replies
- For a day, a write that's repeated with its `idempotency-key` isn't done again. It gets its first reply, even if its notice has been removed since, with three exceptions:
  - A repeat of `POST /tokens` gets 409 `already_done`, however much memory is free.
  - Once over half of memory is used, a repeated post can get that 409 too, as can any write whose reply was over 2,000 bytes.
  - A removal, or a reminder's cancellation, goes ahead without its key if there's no room for that, and its repeat then gets 404.
- As memory fills, `PUT /roster` can fail with 500 before posts do. `is_overdue` doesn't show that, and a leaver's token goes on working until the roster is saved or the token is revoked.
- A post isn't refused for lack of room to send it later. So a burst of posts can fill memory with notices that are all stuck, and then only a higher `STET_MEMORY` gets them out.
- A notice is still open at the very moment of `send_by`, and can't be called off while it's open.
- In a correction, a `subject` or a `body` that's null counts as left out. One that's both too late and for an unknown label is `unknown_wording`.
- An inbox's cursor is a place in its order. If the message that was there has been removed or reminded, the page begins with the next older one.
- A time after the year 9999 that's already saved is shown as `9999-12-31T23:59:59.999Z`, but keeps its real value. So does the end of a wait that runs that long.
- A blank `?status=`, `?team=` or `?site=` filters nothing.
