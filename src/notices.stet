// The routes by which an author posts a notice and follows its trial.
import error
import json { Json }
import random
import server/http { Request, Response }
import server/verbs { Verbs }
import ./access { Author, Desk }
import ./api_times { ApiTime, shown }
import ./matching { TrialPercent }
import ./paging { Page, Wanted }
import ./reports { Report, report }
import ./roster
import ./sending
import ./state { database, sending_time, Notice, Title, Wordings }

pub fn add_routes(edit router: http.Router<Text>) {
  router.with(http.Options { cpu: 5s }, group => group.write("POST /notices", post))
  router.read("GET /notices", list)
  router.read("GET /notices/:id", show)
  router.read("GET /notices/:id/teams", list_teams)
  router.read("GET /notices/:id/deliveries", list_deliveries)
}

type WaitSeconds = Int where it >= 1

data NewNotice is Json {
  title: Title,
  wordings: Wordings,
  wait_seconds: WaitSeconds,
  send_by: ApiTime,
  trial_percent: TrialPercent = 30,
}

fn post(author: Author, request: Request, new: NewNotice) -> Response {
  database.write(request, author.caller, (state, tx) => {
    wait = Duration.from_seconds(new.wait_seconds)
    error.check(
      wait <= new.send_by - tx.now - sending_time,
      "The waiting period has to end at least {sending_time.seconds()} seconds before send_by.",
      code: "no_time_to_send",
    )

    var rng = random.new(Random.bytes(8).load_le64(0))
    sets = matching.draw_sets(roster.teams(state), new.wordings.size, new.trial_percent, edit rng)
    if sets.is_empty() {
      fail error.conflict(
        "A trial needs a team of about the same size for each wording, all at one site or each at a different one.",
        code: "too_few_teams",
      )
    }

    id = tx.new_id()
    notice = Notice {
      title: new.title,
      wordings: new.wordings,
      sets: sets.size,
      posted_at: tx.now,
      trial_ends: tx.now + wait,
      send_by: new.send_by,
    }

    sending.start_trial(edit state, id, notice, sets, tx.now)
    http.json_of(201, report(state, id, tx.now))
  })
}

data Summary is Json {
  id: Text,
  title: Text,
  trial_ends: ApiTime,
  send_by: ApiTime,
  is_overdue: Bool,
}

fn list(_: Desk, request: Request, wanted: Wanted) -> Page<Summary> {
  now = Clock.now()
  database.read(request, state => {
    Page(state.notices.all().reversed().page(wanted.from, wanted.limit, (id, notice) => {
      Summary {
        id,
        title: notice.title,
        trial_ends: shown(notice.trial_ends),
        send_by: shown(notice.send_by),
        is_overdue: reports.is_overdue(state, id, now),
      }
    }))
  })
}

fn show(_: Desk, request: Request, id: Str) -> Report {
  now = Clock.now()
  database.read(request, state => report(state, id, now))
}

data TeamView is Json { team: Text, site: Text, size: Int, set: Int, wording: Text }

fn list_teams(_: Desk, request: Request, id: Str, wanted: Wanted) -> Page<TeamView> {
  database.read(request, state => {
    notice = error.found(state.notices.get(id))
    Page(state.trial_teams.all().under(id).page(wanted.from, wanted.limit, ((_, team), row) => {
      TeamView {
        team,
        site: row.site,
        size: row.size,
        set: row.set,
        wording: notice.label(row.wording),
      }
    }))
  })
}

data DeliveryView {
  employee: Text,
  team: Text,
  wording: Text,
  delivered_at: Moment,
  completed_at: Moment?,
}

DeliveryView is Json { writes_null = true }

fn list_deliveries(_: Desk, request: Request, id: Str, wanted: Wanted) -> Page<DeliveryView> {
  database.read(request, state => {
    notice = error.found(state.notices.get(id))
    rows = state.deliveries.all().under(id)
    Page(rows.page(wanted.from, wanted.limit, ((_, employee), delivery) => DeliveryView {
      employee,
      team: delivery.team,
      wording: notice.label(delivery.wording),
      delivered_at: delivery.at,
      completed_at: state.completions.get((id, employee)),
    }))
  })
}
