// An announcement service that tries several wordings of a notice on comparable groups of staff,
// and then sends the one that got the task done to everyone else.
//
// What must never happen, and what stops it:
// - Teammates get different wordings, or someone's wording changes. `State.rules` in state.stet
//   refuses that, and `teammates_never_differ` shows that those rules are enough. renames.stet
//   keeps a team together when its name changes.
// - A correction changes a delivered message or anything but a text, or gives teammates different
//   texts. It only adds a version (corrections.stet), and `State.rules` has the rest proved, from
//   proved_rules.stet and versions.stet.
// - A task that was done before delivery counts as a success. `State.rules` only allows the verdict
//   that tallies.stet describes, from each person's own delivery and completion.
// - Someone who needs a notice is left out. `State.rules` keeps a sending due until nobody is, and
//   sending.stet makes it when its time comes. Only a technician's good record excuses anyone, by
//   `State.rules` and the claims in completions.stet, and withdrawing it makes a sending due again.
//   A record with no date isn't a good one, and by those claims it costs no other record. A sending
//   that's stuck shows as overdue (reports.stet).
// - A wording replaces the default by luck, or before the wait is over, or the best one is passed
//   over. See the claims in verdicts.stet, and `State.rules`. No rate is rounded on the way to a
//   p-value, and verdicts.tests compares that with a plain count of every lot.
// - Trial groups differ by site or size. matching.stet builds them from matched sets, and
//   balance.stet has the bounds that they're proved to keep. matching.tests tries every swap with
//   a team that stayed out.
// - Removing a notice costs someone a sending, or touches another notice. `State.rules` only lets a
//   finished notice go, and other rows only once their notice has. See also removals.stet.
// - A reminder goes twice, or before the verdict, or to someone who's done. `State.rules` refuses
//   that. The rule at the top of reminding.stet says exactly whom it reaches, and that it changes
//   no delivery, record or verdict.
// - Someone reads another's inbox, or acts outside their role. access.stet admits every caller.
// - An inbox shows the wrong wording, repeats or loses a message as it's paged, or gives away
//   someone else's data. See the claims in inboxes.stet and privacy.stet.

import cores
import settings
import system
import server/config
import server/http
import server/saved_state
import ./access
import ./completions
import ./corrections
import ./inboxes
import ./notices
import ./people
import ./privacy
import ./reminders
import ./reminding
import ./removals
import ./roster
import ./sending
import ./state { database }
import ./tokens

fn add_routes(edit router: http.Router<Text>) {
  roster.add_routes(edit router)
  tokens.add_routes(edit router)
  notices.add_routes(edit router)
  corrections.add_routes(edit router)
  people.add_routes(edit router)
  inboxes.add_routes(edit router)
  completions.add_routes(edit router)
  reminders.add_routes(edit router)
  removals.add_routes(edit router)
  router.background(sending.run)
  router.background(reminding.run)
  router.health("/healthz", () => true)
}

pub fn main() {
  system.private_file_modes()  // so that this machine's other users can't read what it saves
  host = settings.host("HOST") else "127.0.0.1"
  port = settings.port("PORT") else 8080
  admins = config.tokens_from_env("ADMIN_TOKENS")
  http_config = http.Config {}

  // Check the settings first, since opening the data may upgrade it, and that can't be undone.
  http_config.validate(host)
  with saved_state.Store = database.open() {
    cores.each(config.core_count(port), _ => {
      http.serve(
        host,
        port,
        http_config,
        request => access.sign_in(admins, request),
        http.coded_errors,
        add_routes,
        store: database.upkeep(),
      )
    })
  }
}
