// Proves that an inbox gives away nothing about anyone else. Nothing calls this code.
import error
import ./inboxes { Message, inbox, read_cursor, saved_message, saved_place, places_of }
import ./paging { Page, Wanted }
import ./state { State }

type Outcome = replied(Page<Message>) | refused(error.Error)

fn outcome(state: State, employee: Text, wanted: Wanted) -> Outcome {
  :replied(inbox(state, employee, wanted) catch refusal { return :refused(refusal) })
}

// The two may differ in anything else: other people's deliveries, completions and reminders, the
// rest of the roster, the other wordings, the verdicts, and the notices that this employee hasn't
// got.
spec fn look_alike_to(employee: Text, one: State, other: State) -> Bool {
  one.staff.has(employee) == other.staff.has(employee) and every id: Text {
    saved_place(one, employee, id) == saved_place(other, employee, id)
      and saved_message(one, employee, id) == saved_message(other, employee, id)
  }
}

// `fails nothing` makes sure that refusals are compared too.
pub fn inbox_depends_only_on_its_owner(
  one: State,
  other: State,
  employee: Text,
  wanted: Wanted,
) -> ProofOnly<Bool> fails nothing {
  proved require look_alike_to(employee, one, other)
  claim result

  ours = places_of(one, employee, read_cursor(wanted.from))
  theirs = places_of(other, employee, read_cursor(wanted.from))
  proof same_members_sorted(ours, theirs, (a, b) => a > b)
  (first, second) = (outcome(one, employee, wanted), outcome(other, employee, wanted))
  proof_only(identical(first, second))
}
