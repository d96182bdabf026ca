# Reviews

## 2027-01-09, of df32508
Two bugs, neither of which loses data.

### Bugs
**1. Teams aren't matched with the closest in size, and that can cost a trial its winner.**
- Input: one site, with 13 teams of 1, 1, 2, 2, 3, 3, 5, 5, 10, 20, 80, 100 and 100 people. Post two wordings with `trial_percent` 100. Everyone who gets the second wording does the task within the wait, and nobody else does.
- Right answer: the two teams of 100 make a set, since README.md says that a set's teams are "as close in size as can be found". The teams of 10 and 20 then fit too, with at worst 121 people against 131. That's 6 sets, and the second wording wins with a `p_value` of 0.03125. The program gives just that if the team of 80 is taken off the roster.
- What it did: in 20 posts out of 20, it matched 80 with 100, and left out the other 100, the 10 and the 20. With 5 sets, `p_value` was 0.0625, there was no winner, and everyone else was sent the default.
- The smallest case is three teams of 4, 5 and 5 at one site. It matched 4 with 5 in 20 posts out of 20.

**2. A time at the very end of year 9999 comes back in a form that isn't RFC 3339.**
- Input: post a notice with `"send_by": "9999-12-31T23:59:59-05:00"`, as a client in New York might write "no deadline".
- Right answer: 400, or replies with RFC 3339 times, which is the API's format in README.md.
- What it did: 201, and the report and `GET /notices` show `"send_by": "+010000-01-01T04:59:59.000Z"`, which Python's `datetime.fromisoformat` refuses. The item stays in everyone's list for good, since removing it is 409 `still_open`. A reminder's `at` does the same.

### For the owner to decide
Each of these follows a rule in NOTES.md or README.md, and could still hurt someone. I saw each one happen.
1. **A renamed trial team can be split without growing at all.** You accepted the rule for renames when README.md said that this takes a team that more than doubles. But turnover is enough. During the wait, rename a trial team of three that has the second wording, and replace two of its people with new hires. After an inconclusive verdict, the one who stayed has the second wording, and both new hires have the default. SPEC.md says that teammates always get the same wording. README.md now gives the wider limit.
2. **After the verdict, one person can bring a losing wording and its typo to a large team.** A new team of 50 new hires and one person from the trial all got that person's wording, uncorrected. So did a waiting team that such a person had moved into, whose mistaken records were withdrawn after the verdict.
3. **A wrong link can't be mended for those who have it,** and a reminder brings it back to the top of their inboxes. This is the open question in NOTES.md.
4. **After a correction, the desk can't see the text that was tested, or who has which text.** The report shows only the latest text, next to a verdict on the earlier one, and the list of deliveries shows only the label.
5. **A late upload isn't in the verdict.** All 24 who got one wording did the task within the wait, and the records came just after it. The report goes on showing 0 successes, with nothing to say that records were missing.
6. **A leaver's token opens the inbox of whoever gets their id,** unless it's revoked.
7. **A waiting team that takes over a trial team's name gets that name's wording,** even if it lost.

NOTES.md also says that a write that's repeated with its `idempotency-key` gets its first reply. A repeat of `POST /tokens` gets 409 `already_done`. That fits "shown once", so I don't count it as a bug.

### What I tried
All of it was against the built server, and found nothing else.
- 30 random histories of hires, leavers, moves, renames, merges, records, withdrawals, corrections and kills, against a model written for this review. It checked every inbox's text, each group's successes and p-value, and a reminder's count.
- Extreme numbers and dates, the longest texts, odd ids and team names in paths, filters and cursors, and an employee asking for what isn't theirs.
- Repeats with a key, 24 callers at once, a second server on the same data, and a journal that was emptied, altered or cut in half. The server won't start on an emptied or altered journal, and opens a cut one with a line in the log.
- 20,000 people in four shapes of roster, where no request took a second. Also 150 open notices, with kills while sendings were due, and then a new hire, who had them all in 7 seconds.
- Full memory, with revocations, withdrawals, a restart and removals. Withdrawing one record works then, but withdrawing 20,000 gets 503.

I didn't try a full disk, or setting the clock back.

## 2027-01-09, of 3c03a94
A second look at the same code, where the review above didn't go. Its two bugs are still open. Here are three more, of which only the first can change what's sent. None loses saved data.

### Bugs
**1. The p-value goes by each team's rate rounded to a whole percent, and that can lose a winner or make one.** README.md describes a paired randomization test on the teams, and neither it nor NOTES.md mentions rounding. For each row, make a roster of equal teams at one site, and post two wordings with `trial_percent` 100. Then read the sets from `GET /notices/:id/teams`, and upload that many successes for each team. "Right" is that test on the teams' real rates, counted exactly.

| Roster | Successes in each set, default against second | Right | What it did |
|-|-|-|-|
| 12 teams of 120 | 10 against 30 in five sets, and 3 against 4 in one | 0.03125, and the second wins | 0.0625, and no winner |
| 60 teams of 300 | 2 against 4 in all 30 sets | Under 0.000001, and the second wins | 1, and no winner |
| 16 teams of 3 | 1 against 2 in seven sets, and 1 against 0 in one | 0.0703, and no winner | 0.015625, and the second wins |

- In the first two, the second wording won every set, and README.md says that six sets are enough to convince. With 4 against 5 in its last set, the first row gives 0.03125.
- In the third, seven sets are won by one person and one is lost by one. With 0 against 1 in those seven, which is the same lead, the program gives 0.070313.
- It isn't rare. I drew 300 trials of 12 sets for each team size, with rates of 25% and 45%. It called 18 convincing that the exact test doesn't with teams of 3, 10 with teams of 6, 8 with teams of 7, and none with teams of 4. That doesn't show that false alarms pass one in twenty.

**2. Minor: once half of memory is used, a repeated post doesn't get its first reply.**
- Input: with `STET_MEMORY=200M` and 20,000 people with the longest ids, post notices with two bodies of 1,200 bytes. Send each twice, with the same `idempotency-key`.
- Right answer: the same 201 and report, since NOTES.md says that for a day a repeat gets its first reply, and makes no exception for this.
- What it did: from the 17th notice on, while posts still worked, each repeat got 409 `already_done`. So an author whose reply was lost isn't told the notice's id.

**3. Minor: a record that's stamped just before it's uploaded can be rejected as `in_the_future`.**
- Input: on the server's own machine, upload a record whose `completed_at` is Python's `datetime.now(timezone.utc).isoformat()`, which has microseconds.
- Right answer: it's saved, since that time had passed before the request was sent.
- What it did: rejected 139 of 200. With a time one millisecond earlier, it rejected none.

### For the owner to decide
I saw each of these happen, and none is in the list above.
1. **A notice that's posted by mistake can't be called off.** After the same post was sent twice with no key, all 160 people got both, and 48 got two different wordings. With the `send_by` of README.md's example, neither can be removed until 2099. Nor can an author take back a trial that turns out too small to convince, such as 1 set of the 9 needed.
2. **As memory fills, the roster can't be replaced, and that happens before posts fail.** In bug 2's setup, `PUT /roster` got 500 from the 18th notice on, even to remove one person, though three more posts worked. The leaver's token went on working, and `is_overdue` stayed false. README.md's ways to notice full memory don't cover this.
3. **The verdict doesn't wait for records that the server itself refused.** With the disk full as the wait ended, an upload got 507. The verdict was made as soon as there was room, without that record, and the report doesn't say so.
4. **Leavers count as failures.** One trial team was taken off the roster during the wait. Everyone else with its wording did the task, and nobody with the default did, but there was no winner.
5. **One record with no date refuses a whole upload.** An export that writes "never" as null or as "" gets 400, and nothing is saved, though one that writes it as 1970 has just that record rejected. One that writes it as 1980 marks that person as done.
6. **A clock that's wrong for a minute ends a trial for good.** I put it two days ahead, one minute into an hour's wait, and then put it right. The verdict had been made on no records, and the default and a reminder had gone out.

### What I tried
These found nothing else. The clock and the power failure were in scenario tests, and the rest was against the built server.
- A disk that refuses writes during an upload, a correction, the verdict and a reminder, and then recovers. Also a removal on a full disk, followed by a power failure.
- Setting the clock back during the wait, after the verdict and while a sending was stuck.
- Opening the data of three earlier builds in the middle of a trial, after a kill and after SIGTERM. Nothing was lost, and the old builds then refuse that data. Also a data folder reached through a link.
- P-values for 101 to 1,000 sets and up to eight wordings, against an exact count, and the lot's fairness over 1,200 posts.
- Each list's cursor in every other list, one key across notices, callers and roles, keys when memory is full, and odd forms of times, JSON and queries.
- 20,000 teams of one, all in the trial, and an inbox of 1,200 of the longest messages.
- 20,000 inbox reads during 150 uploads of the roster in a row. All were answered. Reminders that fell due waited about 25 seconds, until the uploads stopped.
