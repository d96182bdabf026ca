// An author corrects the text of a wording. That adds a version, and edits none, so whoever has the
// notice keeps what they got.
import error
import json { Json }
import server/http { Request, Response }
import server/verbs { Verbs }
import ./access { Author }
import ./reports
import ./state { database, Body, Correction, State, Title, VersionKey }

pub fn add_routes(edit router: http.Router<Text>) {
  router.write("POST /notices/:id/corrections", post)
}

data NewCorrection is Json { label: Text, subject: Title?, body: Body? }
  where subject is not none or body is not none, "needs a subject or a body"

fn post(author: Author, request: Request, id: Str, new: NewCorrection) -> Response {
  database.write(request, author.caller, (state, tx) => {
    correct(edit state, id, new, tx.now)
    http.json_of(200, reports.report(state, id, tx.now))
  })
}

fn correct(edit state: State, id: Text, new: NewCorrection, now: Moment) {
  claim succeeds
    == ((old state).notices.row(id) is some(notice)
      and now <= notice.send_by
      and notice.wordings.any(one => one.label == new.label))

  claim if fails { identical(state, old state) }
  claim if succeeds and (old state).notices.row(id) is some(notice) {
    every at, one in notice.wordings {
      if one.label == new.label {
        latest_text(old state, id, at) is some((subject, body))
          and latest_text(state, id, at) == (new.subject else subject, new.body else body)
      } else {
        latest_text(state, id, at) == latest_text(old state, id, at)
      }
    }
  }

  claim every key: VersionKey {
    key.0 == id or state.corrections.row(key) == (old state).corrections.row(key)
  }

  notice = error.found(state.notices.get(id))
  wording = notice.wordings.find_where(one => one.label == new.label)
    else fail error.bad_request("No wording has this label.", code: "unknown_wording")
  if now > notice.send_by {
    fail error.conflict("A wording can't be corrected after send_by.", code: "too_late")
  }

  version = state.latest_version(id, wording)
  latest = state.text_of(id, notice, wording, version)
  state.corrections.insert((id, wording, version + 1), Correction {
    subject: new.subject else latest.subject,
    body: new.body else latest.body,
  })
}

spec fn latest_text(state: State, id: Text, wording: Size) -> (Text, Text)? {
  state.saved_text(id, wording, state.corrections.count_under((id, wording)))
}
