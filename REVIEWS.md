# Reviews

## 2027-01-09, of df32508
Two bugs, neither of which loses data.

### Bugs
**1. Teams aren't matched with the closest in size, and that can cost a trial its winner.**
- Input: one site, with 13 teams of 1, 1, 2, 2, 3, 3, 5, 5, 10, 20, 80, 100 and 100 people. Post two wordings with `trial_percent` 100. Everyone who gets the second wording does the task within the wait, and nobody else does.
- Right answer: the two teams of 100 make a set, since README.md says that a set's teams are "as close in size as can be found". The teams of 10 and 20 then fit too, with at worst 121 people against 131. That's 6 sets, and the second wording wins with a `p_value` of 0.03125. The program gives just that if the team of 80 is taken off the roster.
- What it did: in 20 posts out of 20, it matched 80 with 100, and left out the other 100, the 10 and the 20. With 5 sets, `p_value` was 0.0625, there was no winner, and everyone else was sent the default.
- The smallest case is three teams of 4, 5 and 5 at one site. It matched 4 with 5 in 20 posts out of 20.

**2. A time at the very end of year 9999 comes back in a form that isn't RFC 3339.**
- Input: post a notice with `"send_by": "9999-12-31T23:59:59-05:00"`, as a client in New York might write "no deadline".
- Right answer: 400, or replies with RFC 3339 times, which is the API's format in README.md.
- What it did: 201, and the report and `GET /notices` show `"send_by": "+010000-01-01T04:59:59.000Z"`, which Python's `datetime.fromisoformat` refuses. The item stays in everyone's list for good, since removing it is 409 `still_open`. A reminder's `at` does the same.

### For the owner to decide
Each of these follows a rule in NOTES.md or README.md, and could still hurt someone. I saw each one happen.
1. **A renamed trial team can be split without growing at all.** You accepted the rule for renames when README.md said that this takes a team that more than doubles. But turnover is enough. During the wait, rename a trial team of three that has the second wording, and replace two of its people with new hires. After an inconclusive verdict, the one who stayed has the second wording, and both new hires have the default. SPEC.md says that teammates always get the same wording. README.md now gives the wider limit.
2. **After the verdict, one person can bring a losing wording and its typo to a large team.** A new team of 50 new hires and one person from the trial all got that person's wording, uncorrected. So did a waiting team that such a person had moved into, whose mistaken records were withdrawn after the verdict.
3. **A wrong link can't be mended for those who have it,** and a reminder brings it back to the top of their inboxes. This is the open question in NOTES.md.
4. **After a correction, the desk can't see the text that was tested, or who has which text.** The report shows only the latest text, next to a verdict on the earlier one, and the list of deliveries shows only the label.
5. **A late upload isn't in the verdict.** All 24 who got one wording did the task within the wait, and the records came just after it. The report goes on showing 0 successes, with nothing to say that records were missing.
6. **A leaver's token opens the inbox of whoever gets their id,** unless it's revoked.
7. **A waiting team that takes over a trial team's name gets that name's wording,** even if it lost.

NOTES.md also says that a write that's repeated with its `idempotency-key` gets its first reply. A repeat of `POST /tokens` gets 409 `already_done`. That fits "shown once", so I don't count it as a bug.

### What I tried
All of it was against the built server, and found nothing else.
- 30 random histories of hires, leavers, moves, renames, merges, records, withdrawals, corrections and kills, against a model written for this review. It checked every inbox's text, each group's successes and p-value, and a reminder's count.
- Extreme numbers and dates, the longest texts, odd ids and team names in paths, filters and cursors, and an employee asking for what isn't theirs.
- Repeats with a key, 24 callers at once, a second server on the same data, and a journal that was emptied, altered or cut in half. The server won't start on an emptied or altered journal, and opens a cut one with a line in the log.
- 20,000 people in four shapes of roster, where no request took a second. Also 150 open notices, with kills while sendings were due, and then a new hire, who had them all in 7 seconds.
- Full memory, with revocations, withdrawals, a restart and removals. Withdrawing one record works then, but withdrawing 20,000 gets 503.

I didn't try a full disk, or setting the clock back.
