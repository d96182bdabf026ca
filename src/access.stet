// Who is calling, and what they may do. A handler names one of the callers here as its first
// parameter, and only runs for someone whom that caller admits.
import codec
import error
import server/auth
import server/config
import server/http { SignedIn }
import server/verbs { NoDatabase }
import ./state { database, Role }

// Admins' tokens are in a setting, and the tokens that they issue are in the store.
pub fn sign_in(admins: config.Tokens, request: http.SignInRequest) -> auth.SignIn<Text> {
  if auth.verify_token(request.bearer(), admins) is some(proof) {
    return auth.by_proof(proof, Role.admin.code)
  }

  auth.by_hash(request.bearer(), hash => {
    state = database.state()
    (_, token) = state.tokens.find(it => it.hash, codec.hex(hash)) else return :unknown
    if token.role is :employee and not state.staff.has(token.name) { return :unknown }
    :found(caller_id(token.role, token.name), token.role.code)
  })
}

fn caller_id(role: Role, name: Str) -> Text { "{role.name}:{name}" }

fn permit(caller: SignedIn<Text>, roles: [Role]) {
  claim succeeds == roles.any(role => role.code == caller.role)

  if not roles.any(role => role.code == caller.role) { fail error.forbidden(code: "not_allowed") }
}

// `State.rules` asks these, so that no later route can let someone else do the same.
pub fn may_record_completions(role_code: Int) -> Bool { role_code == Role.technician.code }

pub fn may_remove_notices(role_code: Int) -> Bool { role_code == Role.admin.code }

pub fn may_correct_wordings(role_code: Int) -> Bool { role_code == Role.author.code }

pub fn may_schedule_reminders(role_code: Int) -> Bool { role_code == Role.author.code }

pub fn may_cancel_reminders(role_code: Int) -> Bool {
  role_code == Role.author.code or role_code == Role.admin.code
}

pub check Admin { pub caller: SignedIn<Text> }

pub Admin is verbs.Caller<Text> {
  checks = ["admin"]

  fn admit(take by: SignedIn<Text>, _given: (), edit _tx: NoDatabase) -> Admin {
    permit(by, [:admin])
    Admin { caller: by }
  }
}

pub check Author { pub caller: SignedIn<Text> }

pub Author is verbs.Caller<Text> {
  checks = ["author"]

  fn admit(take by: SignedIn<Text>, _given: (), edit _tx: NoDatabase) -> Author {
    permit(by, [:author])
    Author { caller: by }
  }
}

pub check AuthorOrAdmin { pub caller: SignedIn<Text> }

pub AuthorOrAdmin is verbs.Caller<Text> {
  checks = ["author_or_admin"]

  fn admit(take by: SignedIn<Text>, _given: (), edit _tx: NoDatabase) -> AuthorOrAdmin {
    permit(by, [:author, :admin])
    AuthorOrAdmin { caller: by }
  }
}

pub check Technician { pub caller: SignedIn<Text> }

pub Technician is verbs.Caller<Text> {
  checks = ["technician"]

  fn admit(take by: SignedIn<Text>, _given: (), edit _tx: NoDatabase) -> Technician {
    permit(by, [:technician])
    Technician { caller: by }
  }
}

// Anyone who works at the service desk.
pub check Desk {}

pub Desk is verbs.Caller<Text> {
  checks = ["desk"]

  fn admit(take by: SignedIn<Text>, _given: (), edit _tx: NoDatabase) -> Desk {
    permit(by, [:admin, :author, :technician])
    Desk {}
  }
}

// The employee whom the path names, or a portal, which shows employees their inboxes itself.
pub check InboxReader { pub readonly employee: Text }
pub data InboxPath { employee: Text }

pub InboxReader is verbs.Caller<Text> {
  checks = ["owner_or_portal"]

  fn admit(take by: SignedIn<Text>, given: InboxPath, edit _tx: NoDatabase) -> InboxReader {
    claim if succeeds { result.employee == given.employee }
    claim if succeeds {
      (old by).role == Role.portal.code
        or ((old by).role == Role.employee.code and (old by).id == "employee:{given.employee}")
    }

    is_owner = by.id == caller_id(:employee, given.employee)
    permit(by, [if is_owner { :employee } else { :portal }])
    InboxReader { employee: given.employee }
  }
}
