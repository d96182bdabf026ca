// An announcement service that tries several wordings of a notice on comparable groups of staff,
// and then sends the one that got the task done to everyone else.
//
// NOTES.md has the rules that must always hold. Here's what enforces them, by subject. Each
// `…_rules` function is in rules.stet, and applies to every change that's saved.
// - Trials (rules 3, 5 and 6): `trial_rules`. matching.stet draws groups that are balanced, as
//   balance.stet defines it. tallies.stet says which records count, and the claims in verdicts.stet
//   say who wins. The p-value, the lot's fairness and the closeness of matches are only tested.
// - Deliveries (1 and 2): `delivery_rules`. People who are listed under one team name are proved to
//   have one wording. Teammates on today's roster can still differ, after moves and renames, so
//   teammates.stet has a latecomer follow most of theirs.
// - Corrections (13): `correction_rules`, and the claims in corrections.stet.
// - Records (8): `record_rules`, and the claims in completions.stet.
// - Sendings (4): `sending_rules` keeps one due until nobody is left out. sending.stet makes it
//   when its time comes, and reports.stet shows one that's stuck as overdue.
// - Reminders (10 and 11): `reminder_rules`. The top of reminding.stet says whom each one reaches.
// - Removals (9): `removal_rules`, and the claims in removals.stet.
// - Access and inboxes (7 and 12): access.stet admits every caller. The claims in inboxes.stet say
//   what a page has, and privacy.stet proves that it gives away nothing about anyone else.

import cores
import settings
import system
import server/config
import server/http
import server/saved_state
import ./access
import ./completions
import ./corrections
import ./inboxes
import ./notices
import ./people
import ./privacy
import ./reminders
import ./reminding
import ./removals
import ./roster
import ./sending
import ./state { database }
import ./tokens

fn add_routes(edit router: http.Router<Text>) {
  roster.add_routes(edit router)
  tokens.add_routes(edit router)
  notices.add_routes(edit router)
  corrections.add_routes(edit router)
  people.add_routes(edit router)
  inboxes.add_routes(edit router)
  completions.add_routes(edit router)
  reminders.add_routes(edit router)
  removals.add_routes(edit router)
  router.background(sending.run)
  router.background(reminding.run)
  router.health("/healthz", () => true)
}

pub fn main() {
  system.private_file_modes()  // so that this machine's other users can't read what it saves
  host = settings.host("HOST") else "127.0.0.1"
  port = settings.port("PORT") else 8080
  admins = config.tokens_from_env("ADMIN_TOKENS")
  http_config = http.Config {}

  // Check the settings first, since opening the data may upgrade it, and that can't be undone.
  http_config.validate(host)
  with saved_state.Store = database.open() {
    cores.each(config.core_count(port), _ => {
      http.serve(
        host,
        port,
        http_config,
        request => access.sign_in(admins, request),
        http.coded_errors,
        add_routes,
        store: database.upkeep(),
      )
    })
  }
}
