// Steps that the scenario tests share. Those run the real server on a simulated network, disk and
// clock.
import json { Json }
import server/scenarios { Reply, TestClient, as_user }
import ./main

const admin_token = "a-token-that-only-tests-use"

pub fn with_server(scene: fn()) {
  scenarios.run(main.main, settings: ["ADMIN_TOKENS=root:{admin_token}"], scene)
}

pub fn admin() -> TestClient {
  as_user("root").with_header("authorization", "Bearer {admin_token}")
}

pub fn issue_token(role: Str, name: Str) -> Reply {
  admin().post("/tokens", json.object().put("role", role).put("name", name).finish())
}

pub fn signed_in(role: Str, name: Str = "desk") -> TestClient {
  as_user("{role} {name}").with_login(issue_token(role, name))
}

pub data Team { name: Text, site: Text = "north", members: List<Text> }
pub Team is Json

// Team 3 is named t3, and its members are t3-0, t3-1 and so on.
pub fn even_teams(count: Size, size: Size) -> List<Team> {
  List.filled_by(count, team => Team {
    name: "t{team}",
    members: List.filled_by(size, member => "t{team}-{member}"),
  })
}

pub fn put_roster(teams: [Team]) -> Reply {
  admin().put("/roster", json.object().put("teams", teams).finish())
}
