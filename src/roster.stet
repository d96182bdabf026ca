// The roster says who works in which team, and where. A notice is for everyone on it.
import error
import json { Json }
import server/http { Request, Response }
import server/verbs { Verbs }
import ./access { Admin, Desk }
import ./matching
import ./sending
import ./state { database, Employee, EmployeeId, Name, State }

// A notice goes to the whole roster in one change to the store, and this keeps that change short.
pub const max_staff = 20_000

// Room for a body with an entry for every employee, at the longest names.
pub const bulk_upload = http.Options { max_body: 10 << 20, cpu: 5s }

pub fn add_routes(edit router: http.Router<Text>) {
  router.with(bulk_upload, group => group.write("PUT /roster", replace_roster))
  router.read("GET /roster", show)
}

type Members = List<EmployeeId> where not it.is_empty(), "can't be empty"
data ListedTeam { name: Name, site: Name, members: Members }
data Roster is Json { teams: List<ListedTeam> }
data RosterSize is Json { teams: Int, people: Int }

fn replace_roster(admin: Admin, request: Request, roster: Roster) -> Response {
  staff = roster.staff()
  database.write(request, admin.caller, (state, tx) => {
    state.staff.clear()
    for id, employee in staff { state.staff.put(id, employee) }
    sending.schedule_for_newcomers(edit state, tx.now)
    http.json_of(200, RosterSize { teams: roster.teams.size, people: staff.size })
  })
}

fn show(_: Desk, request: Request) -> Roster {
  database.read(request, state => Roster { teams: listed_teams(state) })
}

// Fails unless each team and each person is listed once.
fn Roster.staff(self) -> Map<Text, Employee> {
  // An empty roster is more likely a failed export than a closed company, and would make the
  // notices that are on trial go to nobody.
  people = @teams.sum(team => team.members.size)
  error.check(
    1 <= people <= max_staff,
    "A roster has 1 to {max_staff} people.",
    code: "roster_size",
  )

  var staff = Map<Text, Employee>(), team_names = Set<Text>()
  for at, team in @teams {
    error.check(not team_names.has(team.name), "teams[{at}] repeats a name.", code: "repeated_team")
    team_names.add(team.name)
    for place, id in team.members {
      error.check(
        not staff.has(id),
        "teams[{at}].members[{place}] is already listed.",
        code: "repeated_employee",
      )
      staff[id] = Employee { team: team.name, site: team.site }
    }
  }

  staff
}

pub fn teams(state: State) -> List<matching.Team> {
  listed_teams(state)
    .map(team => matching.Team { name: team.name, site: team.site, size: team.members.size })
}

fn listed_teams(state: State) -> List<ListedTeam> {
  by_team = state.staff.all().to_list().group_by(((_, employee)) => employee)
  by_team.map((place, rows) => ListedTeam {
    name: place.team,
    site: place.site,
    members: rows.map(((id, _)) => id),
  })
}
