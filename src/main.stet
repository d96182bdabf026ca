// An announcement service that tries several wordings of a notice on comparable groups of staff,
// and then sends the one that got the task done to everyone else.

import cores
import settings
import system
import server/config
import server/http
import server/saved_state
import ./access
import ./completions
import ./inboxes
import ./notices
import ./roster
import ./sending
import ./state { database }
import ./tokens

fn add_routes(edit router: http.Router<Text>) {
  roster.add_routes(edit router)
  tokens.add_routes(edit router)
  notices.add_routes(edit router)
  inboxes.add_routes(edit router)
  completions.add_routes(edit router)
  router.background(sending.run)
  router.health("/healthz", () => true)
}

pub fn main() {
  system.private_file_modes()  // so that this machine's other users can't read what it saves
  host = settings.host("HOST") else "127.0.0.1"
  port = settings.port("PORT") else 8080
  admins = config.tokens_from_env("ADMIN_TOKENS")
  http_config = http.Config {}

  // Check the settings first, since opening the data may upgrade it, and that can't be undone.
  http_config.validate(host)
  with saved_state.Store = database.open() {
    cores.each(config.core_count(port), _ => {
      http.serve(
        host,
        port,
        http_config,
        request => access.sign_in(admins, request),
        http.coded_errors,
        add_routes,
        store: database.upkeep(),
      )
    })
  }
}
