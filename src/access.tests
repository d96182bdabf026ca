import server/access_test { Customer }
import server/request_search
import server/scenarios { anonymous, wait }
import ./scenes { Done, Draft, admin, even_teams, open_desk, server_time, signed_in, with_server }

with scenarios

const desk_roles = "admin author technician"

const who_may: List<(Str, Str, Str)> = [
  ("PUT", "/roster", "admin"),
  ("GET", "/roster", desk_roles),
  ("POST", "/tokens", "admin"),
  ("GET", "/tokens", "admin"),
  ("DELETE", "/tokens/x", "admin"),
  ("POST", "/notices", "author"),
  ("GET", "/notices", desk_roles),
  ("GET", "/notices/x", desk_roles),
  ("DELETE", "/notices/x", "admin"),
  ("POST", "/notices/x/corrections", "author"),
  ("GET", "/notices/x/teams", desk_roles),
  ("GET", "/notices/x/deliveries", desk_roles),
  ("GET", "/notices/x/people", desk_roles),
  ("GET", "/notices/x/progress?by=team", desk_roles),
  ("POST", "/notices/x/completions", "technician"),
  ("POST", "/notices/x/withdrawals", "technician"),
  ("POST", "/notices/x/reminders", "author"),
  ("DELETE", "/notices/x/reminders/y", "admin author"),
  ("GET", "/inboxes/t0-0", "portal employee"),
  ("GET", "/inboxes/t1-0", "portal"),
]

test "each route admits just its roles" {
  with_server(() => {
    _ = open_desk(even_teams(2, 1))
    for (method, path, _) in who_may { expect anonymous().call(method, path, "").status() == 401 }

    for role in Role.all {
      client = if role is :admin { admin() } else { signed_in(role.name, "t0-0") }
      for (method, path, roles) in who_may {
        status = client.call(method, path, "").status()

        // Someone who's admitted gets as far as the missing body or the made-up id.
        if roles.words().has(role.name) {
          expect status is 200 | 400 | 404
        } else {
          expect status == 403
        }
      }
    }
  })
}

// There's one company on a server, so each "customer" is just more of its people.
fn set_up_company(name: Str) -> Customer {
  desk = open_desk(even_teams(4, 2))
  id = desk.post(Draft { labels: ["plain", name], wait_seconds: 60 }).text_at("id")
  wait(1s)
  _ = desk.upload(id, [Done("t0-0", server_time()), Done("t1-0", server_time())])
  _ = desk.withdraw(id, ["t1-0"])
  _ = desk.correct(id, "plain", "Mended")
  _ = desk.remind(id, server_time() + 1m, 0)
  Customer { people: [admin(), desk.author, desk.technician, signed_in("portal", name)] }
}

test "no sequence of requests breaks a rule or gets a 500" (seed: request_search.Seed) {
  request_search.run(with_server, seed, set_up_company)
}
