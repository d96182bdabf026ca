// Shows the desk who has and hasn't done a notice's task, by today's roster.
import error
import json { Json }
import server/http { Request }
import server/store
import server/verbs { Verbs }
import ./access { Desk }
import ./paging { Page, Wanted }
import ./state { database, Status }

pub fn add_routes(edit router: http.Router<Text>) {
  router.read("GET /notices/:id/people", list)
  router.read("GET /notices/:id/progress", show_progress)
}

data Person {
  employee: Text,
  team: Text,
  site: Text,
  status: Status,
  completed_at: Moment?,
  reminders: Int,
}

Person is Json { writes_null = true }

data Filter is http.Query { status: Status?, team: Text?, site: Text? }

fn Filter.admits(self, person: Person) -> Bool {
  (@status is none or @status == person.status)
    and (@team is none or @team == person.team)
    and (@site is none or @site == person.site)
}

fn list(_: Desk, request: Request, id: Str, filter: Filter, wanted: Wanted) -> Page<Person> {
  database.read(request, state => {
    if not state.notices.has(id) { fail error.not_found() }

    Page(state.staff.all().page<Person>(wanted.from, wanted.limit, (employee, place) => {
      person = Person {
        employee,
        team: place.team,
        site: place.site,
        status: state.status(id, employee),
        completed_at: state.completions.get((id, employee)),
        reminders: state.reminded.get((id, employee))?.times else 0,
      }

      if filter.admits(person) { person } else { none }
    }))
  })
}

type Grouping = team | site
data Breakdown is http.Query { by: Grouping }

data Progress is Json {
  name: Text,
  done: Int = 0,
  left_out: Int = 0,
  not_done: Int = 0,
  unsent: Int = 0,
}

fn Progress.count(edit self, status: Status) {
  match status {
    :done => @done += 1
    :left_out => @left_out += 1
    :not_done => @not_done += 1
    :unsent => @unsent += 1
  }
}

fn show_progress(
  _: Desk,
  request: Request,
  id: Str,
  breakdown: Breakdown,
  wanted: Wanted,
) -> Page<Progress> {
  database.read(request, state => {
    if not state.notices.has(id) { fail error.not_found() }

    // This is a table so that it's sorted and paged as the saved ones are.
    var groups = store.Table<Text, Progress>()
    for row in state.staff.all() {
      name = match breakdown.by {
        :team => row.value().team
        :site => row.value().site
      }

      var progress = groups.get(name) else Progress { name }
      progress.count(state.status(id, row.key()))

      // allow(lost-edit): the table is only for this reply
      groups.put(name, progress)
    }

    Page(groups.all().page(wanted.from, wanted.limit, (_, progress) => progress))
  })
}
