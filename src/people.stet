// Shows the desk who has and hasn't done a notice's task, by today's roster.
import error
import json { Json }
import server/http { Request }
import server/verbs { Verbs }
import ./access { Desk }
import ./paging { Page, Wanted }
import ./state { database, Status }

pub fn add_routes(edit router: http.Router<Text>) { router.read("GET /notices/:id/people", list) }

data Person { employee: Text, team: Text, site: Text, status: Status, completed_at: Moment? }

Person is Json { writes_null = true }

data Filter is http.Query { status: Status?, team: Text?, site: Text? }

fn Filter.admits(self, person: Person) -> Bool {
  (@status is none or @status == person.status)
    and (@team is none or @team == person.team)
    and (@site is none or @site == person.site)
}

fn list(_: Desk, request: Request, id: Str, filter: Filter, wanted: Wanted) -> Page<Person> {
  database.read(request, state => {
    if not state.notices.has(id) { fail error.not_found() }

    Page(state.staff.all().page<Person>(wanted.from, wanted.limit, (employee, place) => {
      person = Person {
        employee,
        team: place.team,
        site: place.site,
        status: state.status(id, employee),
        completed_at: state.completions.get((id, employee)),
      }

      if filter.admits(person) { person } else { none }
    }))
  })
}
