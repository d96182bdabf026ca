// What an employee sees: their own wording of each notice, and nothing about its trial.
import error
import json { Json }
import server/http { Request }
import server/verbs { Verbs }
import ./access { InboxReader }
import ./paging { Page, Wanted }
import ./state { database, State }

pub fn add_routes(edit router: http.Router<Text>) { router.read("GET /inboxes/:employee", show) }

pub data Message {
  notice: Text,
  subject: Text,
  body: Text,
  delivered_at: Moment,
  is_done: Bool,
  reminders: Int,
  reminded_at: Moment?,
}

pub Message is Json { writes_null = true }

// privacy.stet has a proof about `inbox`, so put any new logic there and not in this handler.
fn show(reader: InboxReader, request: Request, wanted: Wanted) -> Page<Message> {
  database.read(request, state => inbox(state, reader.employee, wanted))
}

// A message's latest arrival, and then its notice's id. An inbox has the greatest first. A place
// only ever moves up, so a message that paging has passed never comes again.
pub type Place = (Moment, Text)

// The cursor is the place of the page's first message. If that has been removed or has moved up,
// the page begins with the next older one. Anything but a cursor gets the first page.
pub fn inbox(state: State, employee: Text, wanted: Wanted) -> Page<Message> {
  claim succeeds == state.staff.has(employee)
  claim if succeeds {
    is_page_of(
      state,
      employee,
      places_of(state, employee, read_cursor(wanted.from)),
      wanted.limit,
      result,
    )
  }

  if not state.staff.has(employee) { fail error.not_found() }
  places = places_of(state, employee, read_cursor(wanted.from))
  items = places.first_items(wanted.limit).map(place => message(state, employee, place.1))
  Page { items, next: places.get(wanted.limit).map(cursor) }
}

spec fn is_page_of(
  state: State,
  employee: Text,
  places: [Place],
  limit: Int,
  page: Page<Message>,
) -> Bool {
  page.items.size == min(limit, places.size)
    and page.next == places.get(limit).map(cursor)
    and every at, item in page.items { saved_message(state, employee, places[at].1) == item }
}

// A removed notice's deliveries outlast it for a moment, and don't count.
pub spec fn saved_place(state: State, employee: Text, id: Text) -> Place? {
  // A place tells its owner nothing that their message doesn't.
  claim if saved_message(state, employee, id) is some(shown) {
    result == (max(shown.delivered_at, shown.reminded_at else shown.delivered_at), id)
  }

  if not state.notices.has(id) { return none }
  delivery = try state.deliveries.row((id, employee))
  reminded = state.reminded.row((id, employee)) else return (delivery.at, id)
  (max(delivery.at, reminded.at), id)
}

// The places of all the messages that someone has, from the cursor on, newest first. Any notice may
// have arrived last, so this looks at them all.
pub fn places_of(state: State, employee: Text, from: Place?) -> List<Place> {
  claim every place: Place {
    result.has(place)
      == (saved_place(state, employee, place.1) == place and place <= (from else place))
  }

  claim result.strictly_sorted((one, other) => one > other)

  var places = List<Place>()
  ids = state.notices.all().keys()
  for done, id in ids {
    invariant every place: Place {
      places.has(place)
        == (ids[..done].has(place.1)
          and saved_place(state, employee, place.1) == place
          and place <= (from else place))
    }

    invariant places.strictly_sorted((one, other) => one.1 < other.1)

    arrival = state.latest_arrival(id, employee) else continue
    here: Place = (arrival, id)
    if here <= (from else here) { places.push(here) }
  }

  places.sorted().reversed()
}

fn cursor(place: Place) -> Text {
  // The inbox and its claims both use cursors, so only this would notice one hiding a message.
  claim read_cursor(result) == if is_id(place.1) { place } else { none }

  "{place.0.sort_key()}-{place.1}"
}

pub fn read_cursor(text: Str) -> Place? {
  claim if text == "" { result is none }

  (time, rest) = text.cut('-')
  id = try rest
  if not is_id(id) { return none }
  (try Moment.from_sort_key(time), id)
}

fn is_id(text: Str) -> Bool {
  text.size == 32 and text.bytes.all(c => c is '0'..='9' | 'a'..='f')
}

fn message(state: State, employee: Text, id: Text) -> Message {
  claim saved_message(state, employee, id) == result

  delivery = state.deliveries.get((id, employee)) else panic("the id came from this table")
  notice = state.notices.get(id) else panic("removed notices were left out")
  wording = state.text_of(id, notice, delivery.wording, delivery.version)
  reminded = state.reminded.get((id, employee))
  Message {
    notice: id,
    subject: wording.subject,
    body: wording.body,
    delivered_at: delivery.at,
    is_done: state.completions.has((id, employee)),
    reminders: reminded?.times else 0,
    reminded_at: reminded?.at,
  }
}

// All that an employee may learn of a notice.
pub spec fn saved_message(state: State, employee: Text, id: Text) -> Message? {
  delivery = try state.deliveries.row((id, employee))
  (subject, body) = try state.saved_text(id, delivery.wording, delivery.version)
  Message {
    notice: id,
    subject,
    body,
    delivered_at: delivery.at,
    is_done: state.completions.row((id, employee)) is not none,
    reminders: state.reminded.row((id, employee))?.times else 0,
    reminded_at: state.reminded.row((id, employee))?.at,
  }
}
