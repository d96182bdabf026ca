# Notes

## Open questions
None.

## Rules that must always hold
1. Teammates get the same wording, in the same text, even if it's corrected between their deliveries.
2. Nobody's wording changes after delivery, and nobody gets a notice twice.
3. A task completed before delivery never counts as a success.
4. Everyone who still needs the notice gets it by the final sending date, even when the trial is inconclusive. That includes anyone on the roster whose record is withdrawn by then, unless a new record says that they're done.
5. A wording is only called convincing if the exact test on the teams' real rates says so, judged once, after the whole wait. The default is only passed over for a wording that did convincingly better. If any did, the best of them wins.
6. Trial groups are made of whole teams. At each site, no group has two more teams than another. No group has over a quarter more people than another, rounded up. Within a set, the lot is fair.
7. An employee can't read anyone else's inbox, learn anything of anyone else from a reply, or say who has done the task.
8. Uploads keep each person's earliest record, which only goes, or moves later, by a technician's withdrawal or with its whole notice. A record with no date marks nobody as done, and costs no other record.
9. Removing a notice never costs anyone a sending or a reminder, and changes nothing of any other notice.
10. Each reminder reaches exactly those who are due it, once, even across a crash. They're the people on the roster who have the notice and no record as it's sent, and got neither the notice nor a reminder of it less than 99% of `quiet_seconds` before.
11. A reminder never goes before its time, the verdict, a sending of its notice that's due, or a reminder that's ahead of it in the report. It adds or changes no delivery, record or verdict.
12. Paging through an inbox never repeats a message, and only misses one that was removed, or reached the top, meanwhile.
13. Only an author corrects a wording, and no later than `send_by`. From then on the notice goes out with the corrected text, except where that would break rule 1. A correction sends nothing, and changes nothing but that text. One that got its 200 survives a crash, and one that's refused changes nothing.

## Other rules

### The roster and the trial's teams
- An empty roster is refused. A team has one site. Names and ids are compared exactly, so `Ann` isn't `ann`.
- A `trial_percent` under 100 takes its share of the sets, the best matched first. Teams with no usable match at their own site may go in sets that mix sites, but only one from each site.
- Groups stay within a quarter of each other however the lot falls. Teams that would break that stay out of the trial, so it can be smaller than `trial_percent` asks. A closer match stays out for the same reason, even if the lot that was drawn would have allowed it.
- Within that limit, no team stays out that could take the place of one from its site, and shrink the gap between that set's largest and smallest. Teams are swapped one at a time. So with three wordings, teams of 8, 8, 10, 10 and 10 give 8, 8 and 10, and teams of 4, 5 and 5 at three sites may give 4 with 5.

### When teams change
- Someone who changes teams after delivery keeps what they got, and counts for the team that they got it in. Someone who leaves the roster gets no more notices, and still counts in any trial that they were in.
- Someone who joins a trial team during the wait gets the notice with the verdict, and isn't counted in the trial.
- Teams have no ids, so a renamed team is recognized by its people. Those who need the notice get the wording that most of their present teammates have, and a tie goes to the wording for the team's name. If that isn't the one for its name, they're listed in the deliveries under the name that one of those teammates got it by.
- They get the text of that wording that most of their teammates have, and the newest on a tie. If no teammate has that wording, they get the latest.
- In the sending that comes with the verdict, a team where more need the notice than have it gets the wording for its name, and the latest text if that name isn't in the trial. So a trial team that's renamed during the wait can be split, if its newcomers then outnumber those who have the notice. And a waiting team that takes over a trial team's name gets that name's wording, even if it lost.
- Later sendings make no such exception. So after the verdict, one person who moves can bring their wording, and its typo, to a large new team.

### Records and the verdict
- The verdict goes by the server's clock, and by the records saved by then. The report doesn't show that an upload was late or refused, and a verdict made while the clock was ahead isn't undone.
- The test is a two-sided paired randomization test, and only the report's `percent` is rounded. If two wordings beat the default with the same rate, the one listed first wins.
- With up to 20 sets, `p_value` is exact, rounded up to a millionth. With more, it may be an estimate, which is never too low. It also counts lots that fall short of the real difference by under 1/500 of the difference's standard deviation over all lots. On random trials, that added under 0.001, and about 0.0001 near 0.05. It can add more if most teams are tiny and many others are all but tied.
- A task completed at the very moment of delivery counts as already done. One completed at the very end of the wait is a success.
- A record's time is kept to the microsecond, and the server's own times are rounded down to the millisecond. So a record is only `in_the_future` from the next millisecond on, and one that's later in the millisecond of its delivery counts as after it.
- A `completed_at` that's null, "" or left out is no date. Any other that isn't a time is 400 for the whole upload.
- In a withdrawal, an id with no record, an unknown id and a repeat all count as `not_recorded`.
- A withdrawal after `send_by` starts no sending, but one that's still waiting to be made reaches that person too.

### Reminders
- An `at` that's missing or past means now, and is shown as the time that the reminder was scheduled. Reminders with the same `at` go in the order that they were scheduled.
- The quiet period is measured from the moment of sending, which can be a little late. Rule 10's 1% of slack lets reminders that are set `quiet_seconds` apart each reach people, unless one is later than that.
- Reminders that have been sent count toward a notice's ten. One that's both too early and one too many is `trial_running`.
- If the clock is set back, an arrival that now lies in the future counts as just now, and a reminder doesn't move a message's latest arrival back.

### Requests and replies
- For a day, a write that's repeated with its `idempotency-key` isn't done again. It gets its first reply, even if its notice has been removed since, with three exceptions:
  - A repeat of `POST /tokens` gets 409 `already_done`, however much memory is free.
  - Once over half of memory is used, a repeated post can get that 409 too, as can any write whose reply was over 2,000 bytes.
  - A removal, or a reminder's cancellation, goes ahead without its key if there's no room for that, and its repeat then gets 404.
- A notice is still open at the very moment of `send_by`, and can't be called off while it's open.
- In a correction, the limits on text are as when posting, and a `subject` or a `body` that's null counts as left out. One that's both too late and for an unknown label is `unknown_wording`.
- Of an inbox's messages that arrived at the same moment, the later posted comes first.
- An inbox's cursor is a place in its order. If the message that was there has been removed or reminded, the page begins with the next older one.
- A time after the year 9999 that's already saved is shown as `9999-12-31T23:59:59.999Z`, but keeps its real value. So does the end of a wait that runs that long.
- A blank `?status=`, `?team=` or `?site=` filters nothing.

### Memory and outages
- If the server is down or can't save when a sending is due, it sends as soon as it can, even after `send_by`.
- As memory fills, `PUT /roster` can fail with 500 before posts do. `is_overdue` doesn't show that, and a leaver's token goes on working until the roster is saved or the token is revoked.
- A post isn't refused for lack of room to send it later. So a burst of posts can fill memory with notices that are all stuck, and then only a higher `STET_MEMORY` gets them out.
- Reminding everyone adds about a fifth to a notice's memory, however many reminders it has. A wording may be corrected any number of times, and each correction keeps its text, of up to about 10 KB.
