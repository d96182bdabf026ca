// What an employee sees: their own wording of each notice, and nothing about its trial.
import error
import json { Json }
import server/http { Request }
import server/verbs { Verbs }
import ./access { InboxReader }
import ./paging { Page, Wanted }
import ./state { database }

pub fn add_routes(edit router: http.Router<Text>) { router.read("GET /inboxes/:employee", show) }

data Message is Json {
  notice: Text,
  subject: Text,
  body: Text,
  delivered_at: Moment,
  is_done: Bool,
}

fn show(reader: InboxReader, request: Request, wanted: Wanted) -> Page<Message> {
  database.read(request, state => {
    if not state.staff.has(reader.employee) { fail error.not_found() }
    newest_first = state.deliveries.all_with_key(it => it.employee, reader.employee).reversed()
    Page(newest_first.page(wanted.from, wanted.limit, ((id, _), delivery) => {
      notice = state.notices.get(id) else panic("a notice is never removed")
      wording = notice.wordings[delivery.wording]
      Message {
        notice: id,
        subject: wording.subject,
        body: wording.body,
        delivered_at: delivery.at,
        is_done: state.completions.has((id, reader.employee)),
      }
    }))
  })
}
