// What an employee sees: their own wording of each notice, and nothing about its trial.
import error
import json { Json }
import server/http { Request }
import server/verbs { Verbs }
import ./access { InboxReader }
import ./paging { Page, Wanted }
import ./state { database, State }

pub fn add_routes(edit router: http.Router<Text>) { router.read("GET /inboxes/:employee", show) }

pub data Message is Json {
  notice: Text,
  subject: Text,
  body: Text,
  delivered_at: Moment,
  is_done: Bool,
}

// privacy.stet has a proof about `inbox`, so put any new logic there and not in this handler.
fn show(reader: InboxReader, request: Request, wanted: Wanted) -> Page<Message> {
  database.read(request, state => inbox(state, reader.employee, wanted))
}

// The store's own `page` isn't used, since a proof can't tell which rows it picks. The cursor is
// the id of the page's first notice. If that has been removed, the page begins with the next older
// one. Anything but an id gets the first page.
pub fn inbox(state: State, employee: Text, wanted: Wanted) -> Page<Message> {
  claim succeeds == state.staff.has(employee)
  claim if succeeds {
    is_page_of(state, employee, notices_of(state, employee), wanted, result)
  }

  if not state.staff.has(employee) { fail error.not_found() }
  ids = notices_of(state, employee)
  start = if is_notice_id(wanted.from) { ids.count(id => id > wanted.from) } else { 0 }
  end = min(start + wanted.limit, ids.size)
  Page { items: ids[start..end].map(id => message(state, employee, id)), next: ids.get(end) }
}

fn is_notice_id(text: Str) -> Bool {
  text.size == 32 and text.bytes.all(c => c is '0'..='9' | 'a'..='f')
}

spec fn is_page_of(
  state: State,
  employee: Text,
  ids: [Text],
  wanted: Wanted,
  page: Page<Message>,
) -> Bool {
  start = if is_notice_id(wanted.from) { ids.count(id => id > wanted.from) } else { 0 }
  page.items.size == min(wanted.limit, ids.size - start)
    and page.next == ids.get(start + wanted.limit)
    and every at, item in page.items { saved_message(state, employee, ids[start + at]) == item }
}

// The ids of all the notices that someone has got, newest first. A removed notice's deliveries
// outlast it for a moment, and don't count.
pub fn notices_of(state: State, employee: Text) -> List<Text> {
  claim every id: Text { result.has(id) == has_message(state, employee, id) }
  claim result.strictly_sorted((one, other) => one > other)

  keys = state.deliveries.all_with_key(it => it.employee, employee).reversed().keys()
  prove every key in keys { key.1 == employee and state.deliveries.has(key) }

  keys.map(key => key.0).filter(id => state.notices.has(id))
}

pub spec fn has_message(state: State, employee: Text, id: Text) -> Bool {
  state.deliveries.has((id, employee)) and state.notices.has(id)
}

fn message(state: State, employee: Text, id: Text) -> Message {
  claim saved_message(state, employee, id) == result

  delivery = state.deliveries.get((id, employee)) else panic("the id came from this table")
  notice = state.notices.get(id) else panic("removed notices were left out")
  wording = notice.wordings[delivery.wording]
  Message {
    notice: id,
    subject: wording.subject,
    body: wording.body,
    delivered_at: delivery.at,
    is_done: state.completions.has((id, employee)),
  }
}

// All that an employee may learn of a notice.
pub spec fn saved_message(state: State, employee: Text, id: Text) -> Message? {
  delivery = try state.deliveries.row((id, employee))
  notice = try state.notices.row(id)
  wording = try notice.wordings.get(delivery.wording)
  Message {
    notice: id,
    subject: wording.subject,
    body: wording.body,
    delivered_at: delivery.at,
    is_done: state.completions.row((id, employee)) is not none,
  }
}
