# Which Notice Gets Action

A service desk asks its staff to do a task, such as updating their laptops, and most ignore the notice. This HTTP service tries several wordings of the notice on a few teams, and then sends the one that got the task done to everyone else. [NOTES.md](NOTES.md) has the finer rules.

## How a trial works
1. **An admin uploads the roster,** which lists each team with its site and its people.
2. **An author posts a notice** with two to eight wordings, of which the first is the *default*. The service matches some of the teams into *sets*. A set has one team for each wording, and its teams are close in size and usually from one site. A lot decides which team gets which wording, and those teams get the notice at once. The teams that got one wording are its *group*.
3. **Technicians upload records** of who has done the task, during a wait that the author chose. A *success* is a task done after delivery and within the wait. People who had already done it are left out of the rates.
4. **The service gives its verdict** when the wait ends. It compares each wording with the default, set by set. Of those that did convincingly better, the one with the best rate wins. The default wins if it convincingly beat them all, and otherwise there's no winner.
5. **The winner, or else the default, goes out** to everyone who has neither got the notice nor done the task. That's called a *sending*. Until the notice's final date, `send_by`, there's another sending whenever someone joins the roster or has a mistaken record withdrawn. They get what their teammates have.

An author can also correct a typo until `send_by`, and remind those who haven't done the task. A message that's been delivered keeps its text, and so the verdict is on the text that was tried.

## Run a trial
The server needs at least one admin in `ADMIN_TOKENS`, as `name:token` pairs with commas between them. It listens on `HOST` and `PORT` (127.0.0.1:8080), and saves its data in the folder `DATA` (data/).

Paste this into a shell in the project's folder. It tries two wordings on half of 24 teams, for five seconds.

```sh
stet build
ADMIN=$(od -An -N24 -tx1 /dev/urandom | tr -d ' \n')
DATA=$(mktemp -d) ADMIN_TOKENS=root:$ADMIN tmp/main > tmp/log 2>&1 &
SERVER=$!
curl -s --retry 10 --retry-connrefused -o /dev/null 127.0.0.1:8080/healthz

call() { token=$1 route=$2; shift 2; curl -s -H "authorization: Bearer $token" "127.0.0.1:8080$route" "$@"; echo; }
field() { sed "s/.*\"$1\":\"\([^\"]*\)\".*/\1/"; }

TEAMS=$(seq 24 | sed 's/.*/{"name": "team&", "site": "Leeds", "members": ["ann&", "bo&"]}/' | paste -sd, -)
call $ADMIN /roster -X PUT --json "{\"teams\": [$TEAMS]}"
AUTHOR=$(call $ADMIN /tokens --json '{"role": "author", "name": "Priya"}' | field token)
TECH=$(call $ADMIN /tokens --json '{"role": "technician", "name": "Tom"}' | field token)
ANN=$(call $ADMIN /tokens --json '{"role": "employee", "name": "ann1"}' | field token)

ID=$(call $AUTHOR /notices --json '{
  "title": "Laptop update", "wait_seconds": 5, "send_by": "2099-01-01T00:00:00Z", "trial_percent": 50,
  "wordings": [
    {"label": "plain", "subject": "Update your laptop", "body": "Please install the update."},
    {"label": "lunch", "subject": "Start it before lunch", "body": "It will be done when you get back."}
  ]}' | field id)

# Everyone who got "lunch" does the task, and nobody else does.
sleep 2
RECORDS=$(call $TECH /notices/$ID/deliveries | tr '{' '\n' | grep '"lunch"' | field employee |
  sed 's/.*/{"employee": "&", "completed_at": "'$(date -u +%FT%TZ)'"}/' | paste -sd, -)
call $TECH /notices/$ID/completions --json "{\"records\": [$RECORDS]}"

sleep 5
call $AUTHOR /notices/$ID
call $ANN /inboxes/ann1
kill $SERVER; wait $SERVER
```

The last two lines that it prints are the notice's report and Ann's inbox. The report has this verdict:

```json
"verdict": {
  "decided_at": "…", "is_late": false, "is_convincing": true, "winner": "lunch", "sent": "lunch",
  "groups": [
    {"wording": "plain", "eligible": 12, "successes": 0, "already_done": 0, "percent": 0, "versus_default": null, "p_value": null},
    {"wording": "lunch", "eligible": 12, "successes": 12, "already_done": 0, "percent": 100, "versus_default": "better", "p_value": 0.03125}]}
```

- `winner` is null if the trial was inconclusive, and `sent` is the wording that went to everyone else. `is_late` means that the verdict came after `send_by`, because the server was down or couldn't save.
- In each group, `eligible` people still had the task to do, and `successes` of them did it in time. Here that's none of the 12 who got "plain", and all 12 who got "lunch".
- `p_value` is the chance of so large a difference if the wordings were equally good. It has to be at most 0.05, divided by the number of wordings besides the default. Then `versus_default` is `better` or `worse`, if the teams' rates and the group's overall rate agree on which. Otherwise it's `unclear`.

It takes at least 6 sets to convince with two wordings, and 9 with eight. The report shows `sets` beside `sets_needed`, so if there are too few, raise `trial_percent` or try fewer wordings.

## Routes
Send `authorization: Bearer TOKEN`, and JSON with RFC 3339 times up to the end of 9999 in UTC. An error is `{"error": CODE, "message": …}`. A `DELETE` that works returns 204. To retry a write safely, send an `idempotency-key` header. A list takes `?limit=` (100, up to 1,000) and `?from=`, and returns its `items` and the `next` page's `from`. "Desk" means any admin, author or technician.

| Route | Who | What it does |
|-|-|-|
| `POST /tokens` | admin | Issues a token for `{role, name}`, and shows it once |
| `GET /tokens`, `DELETE /tokens/:id` | admin | Lists tokens, or revokes one |
| `PUT /roster` | admin | Replaces the roster with `{teams: [{name, site, members}]}` |
| `GET /roster` | desk | Shows the roster |
| `POST /notices` | author | Starts a trial, as above, and returns its report |
| `GET /notices` | desk | Lists notices, newest first |
| `GET /notices/:id` | desk | Shows the report, whose `verdict` is null during the wait |
| `DELETE /notices/:id` | admin | Removes a notice and all its data, for good |
| `GET /notices/:id/teams` | desk | Lists the trial's teams, with their sets and wordings |
| `GET /notices/:id/deliveries` | desk | Lists who got which wording and when, and when they did the task |
| `GET /notices/:id/people` | desk | Lists today's roster by id, with each person's status, record and count of reminders |
| `GET /notices/:id/progress` | desk | Counts each status, `?by=team` or `?by=site` |
| `POST /notices/:id/completions` | technician | Saves `{records: [{employee, completed_at}]}` |
| `POST /notices/:id/withdrawals` | technician | Removes the records of `{employees: [ids]}` |
| `POST /notices/:id/corrections` | author | Corrects a wording from `{label, subject, body}` |
| `POST /notices/:id/reminders` | author | Schedules a reminder from `{at, quiet_seconds}`, and returns it with its `id` |
| `DELETE /notices/:id/reminders/:reminder` | author or admin | Cancels a reminder |
| `GET /inboxes/:employee` | that employee, or a portal | Lists their messages, the last delivered or reminded first |
| `GET /healthz` | anyone | Says whether the server is ready |

**Tokens.** The roles are `author`, `technician`, `employee` (named by their id) and `portal`, which is an intranet that shows people their inboxes. Revoke a leaver's token, and never give their id to someone else, since the token works again if the id returns to the roster.

**Notices.** `trial_percent` is the share of teams to try, and is 30 if it's left out. The wait has to end at least a minute before `send_by`. A post is 409 `too_few_teams` if no set can be made. A removal is 409 `still_open` until `send_by` has passed and no sending or reminder is left to make.

**People.** A roster, an upload and a withdrawal each take up to 20,000. A person's `status` is `done` if they have the notice and a record, `left_out` with only a record, `not_done` with only the notice, and `unsent` with neither. Filter the list by any of `?status=`, `?team=` and `?site=`.

**Records.** Each person's earliest record counts. An upload saves its good records, and lists the rest as `rejected`, for `unknown_employee`, `placeholder_date` (no date, or one up to 1 January 1970) or `in_the_future`. A withdrawal returns `{withdrawn, not_recorded}`. Neither changes a verdict that's been made.

**Corrections.** Give a subject, a body or both, and the report comes back with the new text. A correction is 400 `unknown_wording` for an unknown label, and 409 `too_late` after `send_by`.

**Reminders.** A reminder goes to everyone who's `not_done`, unless they've had the notice or a reminder of it in about the last `quiet_seconds`, which is 43,200 if it's left out. Its `at` may be any time from the wait's end, even after `send_by`, and an earlier one is 409 `trial_running`. An eleventh is 409 `too_many_reminders`, and cancelling one that has gone is 409 `already_sent`. The report lists them by `at`, each with its `sent_at` and how many it `reminded`.

## When memory is full
A notice stays in memory until it's removed, and takes up to about 14 MB for 20,000 people. Keep the notices under half of `STET_MEMORY` (such as `2G`), or else of the machine's memory. The log warns when half is used.

Watch every page of `GET /notices` for `is_overdue`. It's true once a sending or a reminder is over 60 seconds late, and the log says whether memory or the disk is at fault. Posts start to fail too, with 507, 503 or 500, and `PUT /roster` can fail before they do. `/healthz` shows none of this.

To make room, save the reports that you want, and remove notices whose `send_by` has passed. That works when memory is full, and so does cancelling a reminder that keeps one open. A stuck sending is retried within a minute. If nothing can be removed, or removals free nothing, restart the server with a higher `STET_MEMORY`.

## What's proved, and what's only tested
`stet prove` checks the proofs, and `stet test --scripts` runs the tests. The proofs trust the store's library, and don't rule out a request that panics and saves nothing. Those marked † are about one function, and it's only tested that its route passes it the request and sends its answer. The rest cover every route and job.

### Trials and verdicts
It's proved that:
- No group has over a quarter more people than another, rounded up, or two more of a site's teams. Everyone in the trial's teams who needs the notice gets it at once.
- A verdict is made once, after the wait, from its own notice's records. Each person counts for the team that they got the notice in, and is a success exactly if their saved record is after their own delivery and within the wait.
- Given the p-values, the winner is the one that this page describes.†

It's only tested that the saved sizes and sites are the roster's, that the lot is fair, and that a trial is found when there is one, with no closer match left out. The p-value's arithmetic and the rate of false alarms are only tested too.

### Wordings and sendings
It's proved that:
- Teammates who get a notice together get the same wording and text. Someone who gets it later gets their teammates' commonest wording, in its commonest text, with one exception at the verdict, which NOTES.md gives. People who are listed under one team in the deliveries have the same wording.
- A delivered message's subject and body never change. A correction is saved no later than `send_by`, and changes nothing else.
- A correction is accepted exactly when its label is known and it's in time, and it changes just the text that it gives.†
- A sending is scheduled for no later than `send_by` when a notice is posted, and whenever someone joins or needs it again by then. It's only marked as done once everyone on the roster has the notice or a record.

It isn't proved that teammates always match, and after moves or renames they may not. It's only tested that sendings run on time.

### Records, reminders and removals
It's proved that:
- A record never moves later, unless it's withdrawn first.
- An upload saves each good record unless an earlier one is known, and marks nobody else as done. A withdrawal removes just the records that it names, moves no sending, and starts none after `send_by`.†
- A reminder goes once, to exactly those who are due it, and changes no delivery, record or verdict. It never goes before its time, the verdict, a sending that's due or a reminder that's ahead of it. Nobody is reminded in any other way.
- A notice only goes after `send_by`, with no sending or reminder left. Until then its saved wordings, teams, deliveries and verdict stay as they are. Its other rows stay scheduled for clearing until they're gone.
- Such a notice can always be removed, and that changes no other notice.†

It's only tested that reminders and clearing run on time, and that null, "" and a missing field are read as no date.

### Inboxes and access
It's proved that:
- An inbox lists just its owner's messages, in order, and a page's `next` leads to the message that follows, given that ids have 32 hex digits.†
- An inbox's reply depends only on whether its owner is on the roster, and on what their own messages show. This says nothing of how long a reply takes.†
- Only its owner or a portal is admitted to an inbox.†

Some roles are checked again on every change that's saved: who may upload or withdraw a record, correct a wording, schedule or cancel a reminder, or remove a notice. Who may call the other routes is only tested. It's also only tested that a token signs in the right person, that no other reply tells an employee about anyone else, and that paging keeps its place while an inbox changes.

### Everything else
What reports, lists and receipts show is only tested, and so are the limits on input, recovery from crashes and disk faults, and a trial at the largest size. Generated histories of hires, moves, renames, records, reminders, corrections and crashes are compared with a plain model.

The test of full memory takes minutes, so run it by hand, after `stet build`:

```sh
DATA=$(mktemp -d) PROGRAM=$PWD/tmp/main PORT=8091 URL=http://127.0.0.1:8091 stet run slow/full_memory.stet
```
