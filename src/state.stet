// The stored data, and the rules that every change to it has to follow.
import error
import server/saved_state { Tx }
import server/store

pub type Name = Text
  where not it.is_blank() and it.size <= 100, "must have 1 to 100 bytes, and not be blank"

// An id has to fit in a URL's path as it is.
pub type EmployeeId = Text
  where is_employee_id(it), "must be a letter or a digit, and then up to 99 of those or . _ - + ' @"

fn is_employee_id(id: Str) -> Bool {
  first = id.bytes.first() else return false
  id.size <= 100
    and (first.is_letter() or first.is_digit())
    and id.bytes.all(c => c.is_letter() or c.is_digit() or c is '.' | '_' | '-' | '+' | '\'' | '@')
}

pub data Employee { team: Name, site: Name }

// A role's `code` stands for it once its holder has signed in. No role includes another.
pub table Role | code: Int {
  employee     | 0
  portal       | 1
  technician   | 2
  author       | 3
  admin        | 4
}

pub type IssuedRole = Role where it is not :admin, "can't be admin"

// An employee's token has their id as its name.
pub data Token { role: IssuedRole, name: Name, hash: Text }
pub data TokenIndexes { hash: store.Index<Text> }

pub TokenIndexes is store.Indexes<Text, Token> {
  fn add_keys(edit self, _id: Text, token: Token) { @hash.add_unique(token.hash) }
}

pub type State {
  pub tokens: store.Table<Text, Token, store.InMemory, TokenIndexes> = store.Table(),  // by id
  pub staff: store.Table<Text, Employee> = store.Table(),  // by employee id
}

pub State is store.Tables

pub const database = saved_state.Database<State>.new()

pub State is saved_state.Stored {
  // A token may be revoked while a request that used it is still running.
  fn check_caller(self, user: saved_state.AppUser, _now: Moment) {
    hash = user.key_hash else return
    if @tokens.find(it => it.hash, hash) is none { fail error.new(401, code: "token_revoked") }
  }

  fn rules(_before: State, after: State, edit _tx: Tx) { State { tokens: _, staff: _ } = after }
}
