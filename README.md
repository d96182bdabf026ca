# Which Notice Gets Action

An HTTP service that tries several wordings of a notice on comparable groups of staff, and then sends the one that got the task done to everyone else.

## Run it
Build it with `stet build`, and start it with at least one admin, as `name:token` pairs with commas between them:

```sh
ADMIN=$(od -An -N24 -tx1 /dev/urandom | tr -d ' \n')
ADMIN_TOKENS=root:$ADMIN tmp/main &
```

It listens on `HOST` and `PORT` (127.0.0.1:8080), and saves its data in the folder `DATA` (data/). This runs a five-second trial on four teams:

```sh
call() { token=$1 route=$2; shift 2; curl -s -H "authorization: Bearer $token" "127.0.0.1:8080$route" "$@"; echo; }
field() { sed "s/.*\"$1\":\"\([^\"]*\)\".*/\1/"; }

call $ADMIN /roster -X PUT --json '{"teams": [
  {"name": "sales",   "site": "Leeds", "members": ["ann", "bo"]},
  {"name": "legal",   "site": "Leeds", "members": ["cy", "di"]},
  {"name": "design",  "site": "York",  "members": ["ed", "flo"]},
  {"name": "finance", "site": "York",  "members": ["gus", "hal"]}]}'
AUTHOR=$(call $ADMIN /tokens --json '{"role": "author", "name": "Priya"}' | field token)
TECH=$(call $ADMIN /tokens --json '{"role": "technician", "name": "Tom"}' | field token)
ANN=$(call $ADMIN /tokens --json '{"role": "employee", "name": "ann"}' | field token)

ID=$(call $AUTHOR /notices --json '{
  "title": "Laptop update", "wait_seconds": 5, "send_by": "2099-01-01T00:00:00Z",
  "wordings": [
    {"label": "plain", "subject": "Update your laptop", "body": "Please install the update."},
    {"label": "lunch", "subject": "Start it before lunch", "body": "It will be done when you get back."}
  ]}' | field id)

sleep 2
call $TECH /notices/$ID/completions --json '{"records": [
  {"employee": "bo", "completed_at": "'$(date -u +%FT%TZ)'"}]}'
sleep 5
call $AUTHOR /notices/$ID   # Four teams can't be convincing, so the rest were sent "plain".
call $ANN /inboxes/ann
```

## How a trial works
1. **Posting.** A notice is for everyone on the roster, and its first wording is the default. Teams are matched into *sets*, with as many teams as there are wordings, from one site and close in size. A set is left out if it could give one group over a quarter more people than another, rounded up. Within that limit, no team stays out that could take the place of one from its site, and shrink the gap between that set's largest and smallest. A `trial_percent` under 100 takes its share of the sets, the best matched first. Teams with no usable match at their own site may go in sets that mix sites, but only one from each site. A notice is refused as `too_few_teams` only if no set at all could be made. Each wording gets one team of each set, by lot, and those teams get the notice at once.
2. **Waiting.** Technicians upload records, and each person's earliest is the one that counts. A success is a task completed after delivery and within the waiting period. People who had already done it are left out of the rates. A mistaken record can be withdrawn, and it's then as if none had been uploaded.
3. **The verdict.** When the wait ends, each wording is compared with the default, from the records uploaded by then. Later ones don't change it. Teammates act alike, so the test compares teams' real rates, set by set (a two-sided paired randomization test). Only the report's `percent` is rounded. A difference is convincing if `p_value` is at most 0.05 divided by the number of wordings besides the default, and the rate by people points the same way. The winner has the best rate of those that convincingly beat the default. The default wins if it convincingly beats them all.
4. **Sending.** The winner, or else the default, goes to everyone who has neither got the notice nor done the task. People who join the roster by `send_by` get their team's wording too, even if it has been renamed. So do those whose record is withdrawn by then. If the server is down or can't save when a sending is due, it sends as soon as it can, and a verdict after `send_by` has `is_late`.
5. **Reminding.** An author may schedule up to ten reminders, for any time from the wait's end, even after `send_by`. Each reaches everyone who's `not_done` as it's sent, except those who got the notice, or a reminder of it, less than 99% of `quiet_seconds` before. It delivers the notice to nobody. It waits for the verdict and any sending that's due, and after an outage, reminders go in the report's order. The quiet period is measured from the moment of sending, which can be a little late. The 1% of slack lets reminders that are set `quiet_seconds` apart each reach people, unless one is later than that.

It takes 6 sets to convince with two wordings, and 9 with eight. A report shows `sets` beside `sets_needed`, so on a small roster, raise `trial_percent` or try fewer wordings.

With up to 20 sets, `p_value` is exact, rounded up to a millionth. With more, it may be an estimate, which is never too low. It errs by also counting lots that fall short of the real difference by under 1/500 of the difference's standard deviation over all lots. In tests on random trials, that added under 0.001, and about 0.0001 near 0.05. It can add more if most teams are tiny and many others are all but tied.

## Correcting a typo
Until `send_by`, an author may correct a wording's subject or body, as often as they like. The report shows the latest text, and the notice goes out with it, but:
- **A delivered message keeps its text,** even when it's reminded. So the verdict is on the text that the trial's teams got.
- **Teammates get the same text.** Someone who gets the notice after their teammates, such as a new hire, gets the text that those have, typo and all. NOTES.md says what happens when people have changed teams.

## Keeping the roster
Teams have no ids, so a renamed team is recognized by its people. That has two limits:
- A trial team that's renamed during the trial can be split, if its newcomers then outnumber those on it who have the notice. That can happen because it grew, or because people were replaced. Its newcomers get the wording for its new name.
- A waiting team that takes over a trial team's name gets that name's wording, even if it lost.

**Never give an employee's id to another person, and revoke a leaver's token** with `DELETE /tokens/:id`. The token stops working when they leave the roster, but works again if their id returns, and so would open the inbox of whoever has that id.

## Routes
Send `authorization: Bearer TOKEN`, and JSON with RFC 3339 times. A `send_by` or a reminder's `at` that's after the end of 9999 in UTC is 400. An error is `{"error": CODE, "message": …}`. To retry a write safely, send an `idempotency-key` header. A list takes `?limit=` (100, up to 1,000) and `?from=`, and returns its `items` and the `next` page's `from`.

| Route | Who | What it does |
|-|-|-|
| `POST /tokens` | admin | Issues a token, shown once, for `{role, name}`. The roles are `author`, `technician`, `employee` (named by their id) and `portal` (an intranet that shows people their inboxes) |
| `GET /tokens`, `DELETE /tokens/:id` | admin | Lists tokens, or revokes one |
| `PUT /roster` | admin | Replaces the roster with `{teams: [{name, site, members}]}`, of up to 20,000 people |
| `GET /roster` | desk | Shows it |
| `POST /notices` | author | Starts a trial from `{title, wordings, wait_seconds, send_by, trial_percent}`, and returns its report. It takes 2 to 8 wordings. The wait has to end a minute or more before `send_by`. `trial_percent` is the share of teams to try, and is 30 if left out |
| `GET /notices` | desk | Lists notices, newest first, each with `is_overdue` |
| `GET /notices/:id` | desk | The report. Its `verdict` is null until the wait ends, and then has `is_convincing`, `winner`, `sent` and each group's results. `reminders` lists those in order of `at`, and then of scheduling. `is_overdue` is true while a sending or a reminder has been due for over 60 seconds and hasn't been made |
| `POST /notices/:id/corrections` | author | Corrects a wording from `{label, subject, body}`, and returns the report. The limits are as when posting. A `subject` or a `body` that's left out stays as it is, and leaving out both is 400. It's 400 `unknown_wording` for an unknown label, and 409 `too_late` after `send_by`. It sends nothing |
| `DELETE /notices/:id` | admin | Removes a notice with its corrections, teams, deliveries, records, verdict and reminders, from every list and inbox, and returns 204. It's 409 `still_open` until `send_by` has passed and no sending or reminder is left to make |
| `GET /notices/:id/teams` | desk | Lists the trial's teams, with their site, size, set and wording |
| `GET /notices/:id/deliveries` | desk | Lists who got which wording and when, and when they did the task |
| `GET /notices/:id/people` | desk | Lists everyone on today's roster by id, with `team`, `site`, `status`, `completed_at` and how many `reminders` they've had. `status` is `done` (has the notice and a record), `left_out` (only a record), `not_done` (only the notice) or `unsent` (neither). `?status=`, `?team=` and `?site=` filter it, and combine |
| `GET /notices/:id/progress` | desk | With `?by=team` or `?by=site`, lists today's teams or sites by `name`, with a count of each status |
| `POST /notices/:id/completions` | technician | Saves up to 20,000 `{records: [{employee, completed_at}]}`. It lists as `rejected` those for unknown people (`unknown_employee`), those whose date is null, "", left out or no later than 1 January 1970 (`placeholder_date`), and those dated later than now (`in_the_future`), and saves the rest. Any other `completed_at` that isn't a time is 400 |
| `POST /notices/:id/withdrawals` | technician | Removes the records of up to 20,000 `{employees: [ids]}`, and returns `{withdrawn, not_recorded}`. An id with no record, an unknown id and a repeat are `not_recorded`. A verdict that's been made stays as it is, and so does a message that's been delivered |
| `POST /notices/:id/reminders` | author | Schedules a reminder from `{at, quiet_seconds}`, and returns `{id, at, quiet_seconds, sent_at, reminded}`, of which the last two are null until it's sent. An `at` that's missing or past means now, and `quiet_seconds` is 43,200 if left out. It's 409 `trial_running` for an `at` before the wait's end, and 409 `too_many_reminders` if the notice has ten |
| `DELETE /notices/:id/reminders/:reminder` | author or admin | Cancels a reminder, even when memory is full, and returns 204. It's 409 `already_sent` once it's been sent |
| `GET /inboxes/:employee` | that employee, or a portal | Lists their notices by latest arrival, whether delivery or reminder, newest first, and the later posted first on a tie. Each has how many `reminders` they've had, and `reminded_at` for the latest |
| `GET /healthz` | anyone | Says whether the server is ready |

"Desk" is any admin, author or technician.

## When memory is full
A notice stays in memory until it's removed, at up to about 14 MB for 20,000 people with the longest ids. Reminding them all adds about a fifth, however many reminders it has. Each correction keeps its text too, of up to about 10 KB. The limit is `STET_MEMORY` (such as `2G`), or else the machine's. Keep the notices under half of it, since posting and sending need room to work in. The log warns when half is used.

**To notice it,** watch `GET /notices`, on every page, for `is_overdue`. A sending or a reminder that has no room waits, and so does one that the disk can't save. The log says which. Posts start to fail too, with 507, 503 or 500. `/healthz` still says that the server is ready.

**To make room:**
1. As an admin, `DELETE` notices whose `send_by` has passed. That works when memory is full, and so does cancelling an unsent reminder that keeps one open. It's for good, so first save any report that you want to keep.
2. Wait a minute. A stuck sending is retried by itself, even after `send_by`, and `is_overdue` turns false once it's made. If it doesn't, remove more.
3. If every notice that's left is `still_open`, or the limit was lowered so far that removals free nothing, restart the server with a higher `STET_MEMORY`.

## What's proved, and what's tested
The proofs take the store's library on trust, and don't rule out a request that panics and saves nothing.

Proved for every route and job:
- Teammates who get a notice at the same time get the same wording, in the same text.
- Someone who gets it later than their teammates gets the wording that's commonest among them, whatever the team is now called. The exception is at the verdict, when a team where more need the notice than have it gets the wording for its name.
- They get the text of that wording that's commonest among their teammates, and the newest on a tie. They get the latest text if no teammate has that wording, or if the exception above applies and their team's name isn't in the trial.
- So it isn't proved that teammates always match. They can differ if people change teams, or if a trial team is renamed and takes on newcomers (see "Keeping the roster"). People listed under one team in a notice's deliveries always have the same wording, but its text can differ if the team's members have changed.
- A delivered message's subject and body never change. A correction is saved no later than `send_by`, and the change that saves it changes nothing else.
- A saved notice, correction, delivery or verdict is never changed, and no verdict is saved before the wait ends. A correction, a delivery, a trial's team or a verdict only goes once its notice has.
- A notice only goes after `send_by`, with no sending or reminder left to make. Its verdict goes with it, and the rest of its data stays scheduled for clearing until it's all gone. That the clearing runs is only tested.
- A saved verdict is made from its own notice's records. Each person counts for the team that they got it in, and is a success exactly if their saved completion is after their own delivery and within the wait.
- A person's time of completion is never moved later, though it may be withdrawn and then recorded afresh.
- In a new trial, no group has over a quarter more people than another, rounded up, or two more of a site's teams. Everyone in the trial's teams who needs the notice gets it at once. That the saved sizes and sites are the roster's, that the lot is fair, that a trial is found when there is one, and that no closer match stays out, are only tested.
- A sending is scheduled for no later than `send_by`, when a notice is posted and whenever someone joins by then, or needs it again because their record is withdrawn by then. It's only marked as done once everyone on the roster has the notice or has done the task. That it runs on time is only tested.
- A reminder is set for no earlier than the wait's end. It's never sent before its time, the verdict, a sending of its notice that's due, or an unsent reminder that's ahead of it (by `at`, and then by id). Once sent, it stays as it is until its notice goes.
- The change that marks a reminder as sent gives one more reminder to exactly those who are due it, and saves how many they were. It changes no notice, correction, delivery, record or verdict. Nobody is reminded in any other way, or while they're recorded as done. That a reminder is sent on time is only tested.

Proved of single functions, where it's only tested that the routes pass them the request and send their answer:
- A wording beats the default exactly if its p-value is within the limit and it's ahead both in the average of its teams' real rates and in the rate of all its people. If any does, the one with the best rate wins, and the first listed on a tie. The default wins exactly if it beats them all, and otherwise there's no winner. The p-value is worked out from those real rates. That it's worked out rightly is only tested.
- A correction is accepted exactly when its notice has that label and `send_by` hasn't passed. The wording's latest text then has the subject or body that was given, and the rest as it was, and no other wording's changes. One that's refused changes nothing. The limits on its text, and that the report shows it, are only tested.
- An upload saves each good record unless an earlier time is known, and marks nobody else as done. A record with no date isn't good. That null, "" and a missing field are read as no date is only tested.
- A withdrawal removes just the named people's records for that notice. It moves no sending, and starts none after `send_by`. The counts in its reply are only tested.
- A removal is allowed exactly when its notice is past `send_by` and has no sending or unsent reminder left. Neither it nor the clearing changes another notice's rows, the roster or any sending.
- An inbox lists just its owner's deliveries of notices that haven't been removed, by latest arrival and then by id, newest first, each with the version of the wording and the reminders that were saved for them. A page skips none of those, and its `next` leads to the one that follows, given that ids have 32 hex digits. Paging while an inbox changes, and telling a cursor from nonsense, are only tested.
- An inbox's reply or refusal depends only on whether its owner is on the roster, and on what their own messages show, including when they arrived. Which wording they got does, of course, depend on the draw and the verdict, and its version on their teammates'. The proof says nothing of how long a reply takes.
- Only an inbox's owner or a portal is admitted to it. That a token signs in the right person is only tested.

Checked on every change: only a technician says who has done a task or withdraws a record, only an admin removes a notice, only an author corrects a wording or schedules a reminder, and only an author or an admin cancels one.

Only tested:
- The rate of false alarms, what reports and lists show (including `is_overdue`, statuses and progress), the limits of ten reminders and of the year 9999, and who may call the other routes.
- That no reply on any route lets an employee tell who else is on the roster, has got a notice or a reminder, or has done the task.
- Recovery from crashes and disk faults, and a trial with corrections and ten reminders at the largest size.
- That a reminder can be cancelled when memory is full, and that removals make room then. That test takes minutes, so run it by hand, after `stet build`: `DATA=$(mktemp -d) PROGRAM=$PWD/tmp/main PORT=8091 URL=http://127.0.0.1:8091 stet run slow/full_memory.stet`.
- That generated histories of hires, moves, renames, records, withdrawals, reminders, corrections and crashes end as a plain model says.
