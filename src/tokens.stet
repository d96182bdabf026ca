// Admins issue and revoke the bearer tokens that everyone else signs in with.
import codec
import error
import json { Json }
import server/auth
import server/http { Request, Response }
import server/verbs { Verbs }
import ./access { Admin }
import ./paging { Page, Wanted }
import ./state { database, IssuedRole, Name, Role, Token }

pub fn add_routes(edit router: http.Router<Text>) {
  router.write("POST /tokens", issue)
  router.read("GET /tokens", list)
  router.write("DELETE /tokens/:id", revoke)
}

data NewToken is Json { role: IssuedRole, name: Name }
data TokenView is Json { id: Text, role: Role, name: Text }

fn issue(admin: Admin, request: Request, new: NewToken) -> Response {
  secret = auth.new_token()
  database.write(request, admin.caller, (state, tx) => {
    if new.role is :employee and not state.staff.has(new.name) {
      fail error.conflict("Nobody on the roster has that id.", code: "unknown_employee")
    }

    id = tx.new_id()
    state.tokens.insert(id, Token { role: new.role, name: new.name, hash: codec.hex(secret.hash) })
    http.json_of(201, TokenView { id, role: new.role, name: new.name }).with_token("token", secret)
  })
}

fn list(_: Admin, request: Request, wanted: Wanted) -> Page<TokenView> {
  database.read(request, state => {
    Page(state.tokens.all().page(wanted.from, wanted.limit, (id, token) => {
      TokenView { id, role: token.role, name: token.name }
    }))
  })
}

fn revoke(admin: Admin, request: Request, id: Str) -> Response {
  database.write(request, admin.caller, (state, tx) => {
    if not state.tokens.has(id) { fail error.not_found() }
    tx.allow_when_full()
    state.tokens.remove(id)
    http.empty(204)
  })
}
