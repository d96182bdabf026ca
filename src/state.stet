// The stored data, and the rules that every change to it has to follow.
import server/saved_state { Tx }
import server/store

pub type Name = Text
  where not it.is_blank() and it.size <= 100, "must have 1 to 100 bytes, and not be blank"

// An id has to fit in a URL's path as it is.
pub type EmployeeId = Text
  where is_employee_id(it), "must be a letter or a digit, and then up to 99 of those or . _ - + ' @"

fn is_employee_id(id: Str) -> Bool {
  first = id.bytes.first() else return false
  id.size <= 100
    and (first.is_letter() or first.is_digit())
    and id.bytes.all(c => c.is_letter() or c.is_digit() or c is '.' | '_' | '-' | '+' | '\'' | '@')
}

pub data Employee { team: Name, site: Name }

pub type State {
  pub staff: store.Table<Text, Employee> = store.Table(),  // by employee id
}

pub State is store.Tables

pub const database = saved_state.Database<State>.new()

pub State is saved_state.Stored {
  fn rules(_before: State, after: State, edit _tx: Tx) { State { staff: _ } = after }
}
