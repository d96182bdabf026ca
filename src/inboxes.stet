// What an employee sees: their own wording of each notice, and nothing about its trial.
import error
import json { Json }
import server/http { Request }
import server/verbs { Verbs }
import ./access { InboxReader }
import ./paging { Page, Wanted }
import ./state { database, State }

pub fn add_routes(edit router: http.Router<Text>) { router.read("GET /inboxes/:employee", show) }

pub data Message {
  notice: Text,
  subject: Text,
  body: Text,
  delivered_at: Moment,
  is_done: Bool,
  reminders: Int,
  reminded_at: Moment?,
}

pub Message is Json { writes_null = true }

// privacy.stet has a proof about `inbox`, so put any new logic there and not in this handler.
fn show(reader: InboxReader, request: Request, wanted: Wanted) -> Page<Message> {
  database.read(request, state => inbox(state, reader.employee, wanted))
}

// The store's own `page` isn't used, since a proof can't tell which rows it picks. The cursor is
// the id of the page's first notice. If that has been removed, the page begins with the next older
// one. Anything but an id gets the first page.
pub fn inbox(state: State, employee: Text, wanted: Wanted) -> Page<Message> {
  claim succeeds == state.staff.has(employee)
  claim if succeeds {
    is_page_of(state, employee, notices_of(state, employee, wanted.from), wanted.limit, result)
  }

  if not state.staff.has(employee) { fail error.not_found() }
  ids = first_notices_of(state, employee, wanted.from, wanted.limit + 1)
  items = ids.first_items(wanted.limit).map(id => message(state, employee, id))
  Page { items, next: ids.get(wanted.limit) }
}

spec fn is_page_of(
  state: State,
  employee: Text,
  ids: [Text],
  limit: Int,
  page: Page<Message>,
) -> Bool {
  page.items.size == min(limit, ids.size)
    and page.next == ids.get(limit)
    and every at, item in page.items { saved_message(state, employee, ids[at]) == item }
}

// The ids of all the notices that someone has got, from the cursor on, newest first.
pub spec fn notices_of(state: State, employee: Text, from: Text) -> List<Text> {
  claim every id: Text {
    result.has(id) == (has_message(state, employee, id) and is_from(id, from))
  }

  claim result.strictly_sorted((one, other) => one > other)

  newest_first(state).filter(id => is_from(id, from) and state.deliveries.has((id, employee)))
}

// A removed notice's deliveries outlast it for a moment, and don't count.
pub spec fn has_message(state: State, employee: Text, id: Text) -> Bool {
  state.deliveries.has((id, employee)) and state.notices.has(id)
}

fn first_notices_of(state: State, employee: Text, from: Text, count: Size) -> List<Text> {
  claim result == notices_of(state, employee, from).first_items(count)

  var found = List<Text>()
  ids = state.notices.all().reversed().keys()
  proof same_members_sorted(ids, newest_first(state), (one, other) => one > other)
  for done, id in ids {
    invariant found.size <= count
    invariant found == ids[..done].filter(
      earlier => is_from(earlier, from) and state.deliveries.has((earlier, employee))
    )

    if found.size == count { break }
    if is_from(id, from) and state.deliveries.has((id, employee)) { found.push(id) }
  }

  found
}

spec fn newest_first(state: State) -> List<Text> {
  claim every id: Text { result.has(id) == state.notices.has(id) }
  claim result.strictly_sorted((one, other) => one > other)

  state.notices.entries().map(row => row.0).reversed()
}

// Whether a notice is at the cursor or older. Ids have 32 hex digits.
fn is_from(id: Text, cursor: Text) -> Bool {
  // The inbox and its claims both call this, so only this claim would notice it hiding a message.
  claim if cursor == "" or id <= cursor { result }

  id <= cursor or cursor.size != 32 or not cursor.bytes.all(c => c is '0'..='9' | 'a'..='f')
}

fn message(state: State, employee: Text, id: Text) -> Message {
  claim saved_message(state, employee, id) == result

  delivery = state.deliveries.get((id, employee)) else panic("the id came from this table")
  notice = state.notices.get(id) else panic("removed notices were left out")
  wording = notice.wordings[delivery.wording]
  reminded = state.reminded.get((id, employee))
  Message {
    notice: id,
    subject: wording.subject,
    body: wording.body,
    delivered_at: delivery.at,
    is_done: state.completions.has((id, employee)),
    reminders: reminded?.times else 0,
    reminded_at: reminded?.at,
  }
}

// All that an employee may learn of a notice.
pub spec fn saved_message(state: State, employee: Text, id: Text) -> Message? {
  delivery = try state.deliveries.row((id, employee))
  notice = try state.notices.row(id)
  wording = try notice.wordings.get(delivery.wording)
  Message {
    notice: id,
    subject: wording.subject,
    body: wording.body,
    delivered_at: delivery.at,
    is_done: state.completions.row((id, employee)) is not none,
    reminders: state.reminded.row((id, employee))?.times else 0,
    reminded_at: state.reminded.row((id, employee))?.at,
  }
}
