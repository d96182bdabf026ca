import json
import server/scenarios { Reply }
import ./scenes { Draft, ServiceDesk, even_teams, open_desk, signed_in, with_server }

with scenarios

const last_shown = "9999-12-31T23:59:59.999Z"
const in_year_10000 = "9999-12-31T23:59:59-05:00"

fn post_until(desk: ServiceDesk, send_by: Str) -> Reply {
  desk.post(Draft { send_by: :written(send_by) })
}

fn remind_at(desk: ServiceDesk, id: Str, at: Str) -> Reply {
  desk.author.post("/notices/{id}/reminders", json.object().put("at", at).finish())
}

test "a final date or a reminder after the year 9999 is refused" {
  with_server(() => {
    desk = open_desk(even_teams(2, 1))
    refused = post_until(desk, in_year_10000)
    expect refused.status() == 400 and refused.text_at("field") == "send_by"
    expect desk.author.get("/notices").int_at("items.size") == 0

    posted = post_until(desk, last_shown)
    expect posted.status() == 201 and posted.text_at("send_by") == last_shown
    id = posted.text_at("id")
    expect remind_at(desk, id, in_year_10000).status() == 400
    expect desk.author.get("/notices/{id}").json_at("reminders") == "[]"
  })
}

type MicrosPastTheEnd = Int where -2_000 <= it <= 2_000

test "a time near the end of 9999 is refused, or comes back as it was sent" (
  micros: MicrosPastTheEnd,
  minutes: time.Offset,
) {
  set_time_limit(5m)
  with_server(() => {
    desk = open_desk(even_teams(2, 1))
    id = desk.post(Draft {}).text_at("id")
    for past_the_end in [1us * micros, 1m * minutes - 1s] {
      at = Moment.from_seconds(253_402_300_800) + past_the_end

      // It's still 9999 in a time zone that's a day behind.
      sent = "{at - 1_439m}".replace("Z", "-23:59")
      for (reply, field) in [
        (post_until(desk, sent), "send_by"),
        (remind_at(desk, id, sent), "at"),
      ] {
        if past_the_end < 0s {
          expect reply.status() == 201 and time.parse(reply.text_at(field)) == at
        } else {
          expect reply.status() == 400
        }
      }
    }
  })
}

// An earlier build saved two notices with a `send_by` of `in_year_10000`. The older one's wait ends
// in that year too. The newer has two reminders then, and the first to be scheduled is the later.
const far_off_data = embed "../test/far_off_data/"

test "times that were saved from after the year 9999 are shown as its end" {
  paths = far_off_data.map(file => "data/{file.0}")
  with_server(List.filled_by(paths.size, at => (paths[at][..], far_off_data[at].1)), () => {
    author = signed_in("author")
    list = author.get("/notices")
    expect [0, 1].all(at => list.text_at("items.{at}.send_by") == last_shown)
    expect list.text_at("items.1.trial_ends") == last_shown
    expect author.get("/notices/{list.text_at("items.1.id")}").text_at("trial_ends") == last_shown

    report = author.get("/notices/{list.text_at("items.0.id")}")
    expect report.text_at("send_by") == last_shown
    expect [0, 1].all(at => report.text_at("reminders.{at}.at") == last_shown)

    // They're still in the order that they would be sent in.
    expect [0, 1].map(at => report.int_at("reminders.{at}.quiet_seconds")) == [5, 8]
  })
}
