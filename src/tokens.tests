import server/scenarios { anonymous, count_writes_containing }
import ./scenes { admin, even_teams, issue_token, put_roster, signed_in, with_server }

with scenarios

test "a token signs its holder in until it's revoked" {
  with_server(() => {
    issued = issue_token("author", "ann")
    ann = anonymous().with_login(issued)
    expect ann.get("/tokens").status() == 403

    path = "/tokens/{issued.text_at("id")}"
    expect admin().delete(path).status() == 204
    expect ann.get("/tokens").status() == 401
    expect admin().delete(path).status() == 404
  })
}

test "a token is shown once, and is never saved" {
  with_server(() => {
    token = issue_token("technician", "tom").text_at("token")
    listed = admin().get("/tokens")
    expect listed.text_at("items.0.name") == "tom" and not listed.contains(token)
    expect count_writes_containing(token) == 0
  })
}

test "a repeat with the same key neither shows the token again nor issues another" {
  with_server(() => {
    retrying = admin().with_header("idempotency-key", "hire")
    body = `{"role":"author","name":"ann"}`
    (issued, repeat) = (retrying.post("/tokens", body), retrying.post("/tokens", body))
    expect repeat.status() == 409 and repeat.text_at("error") == "already_done"
    expect not repeat.contains(issued.text_at("token"))

    listed = admin().get("/tokens")
    expect listed.int_at("items.size") == 1 and listed.text_at("items.0.id") == issued.text_at("id")
    expect anonymous().with_login(issued).get("/notices").status() == 200
  })
}

test "only an admin issues tokens, and none of them makes another admin" {
  with_server(() => {
    expect signed_in("author").post("/tokens", `{"role":"author","name":"bo"}`).status() == 403
    expect issue_token("admin", "bo").status() == 400
  })
}

test "an employee's token is for someone on the roster" {
  with_server(() => {
    _ = put_roster(even_teams(1, 1))
    expect issue_token("employee", "t0-0").status() == 201
    expect issue_token("employee", "t9-9").text_at("error") == "unknown_employee"
  })
}
