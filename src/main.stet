// A support service that masks the secrets in its threads. NOTES.md lists what must always hold.

import cores
import settings
import system
import server/auth
import server/config
import server/http
import server/members
import server/saved_state
import ./access
import ./accounts
import ./cases
import ./clearing
import ./closing
import ./inventory
import ./knowers
import ./messages
import ./overview
import ./people
import ./privacy
import ./renaming
import ./reveals
import ./search
import ./secrets
import ./sharing
import ./state { admin_role, database, staff_role }
import ./threads

// No route can get at a secret's text, except by a reveal that's on the customer's list.
claim never uses threads.Threads.unmasked_secret except [access.revealed_secret]

// These compare text with the secrets, so a route that called one could be used to test guesses.
// A new case has no secrets to guess, and privacy.stet covers the other three callers.
claim never uses threads.Threads.secret_number except [secrets.add_mark]
claim never uses threads.Threads.add_text except [cases.open, messages.add_message]
claim never uses threads.Threads.replace_subject except [renaming.rename_case]

claim never uses threads.Threads.add_secrets except [
  cases.open,
  messages.add_message,
  renaming.rename_case,
  secrets.add_mark,
]

// This says which secrets hold or overlap which, and its one caller answers only the customer.
claim never uses threads.Threads.exposed_by except [knowers.of_each_secret]

// Nothing else makes hidden text readable in the thread, or undoes that.
claim never uses threads.Threads.clear except [clearing.clear_secret]
claim never uses threads.Threads.hide_again except [secrets.add_mark]

fn add_routes(edit router: http.Router<Text>) {
  accounts.add_routes(edit router)
  cases.add_routes(edit router)
  messages.add_routes(edit router)
  renaming.add_routes(edit router)
  secrets.add_routes(edit router)
  people.add_routes(edit router)
  sharing.add_routes(edit router)
  clearing.add_routes(edit router)
  reveals.add_routes(edit router)
  inventory.add_routes(edit router)
  closing.add_routes(edit router)
  overview.add_routes(edit router)
  search.add_routes(edit router)
  router.health("/healthz", () => true)
}

fn sign_in(request: http.SignInRequest) -> auth.SignIn<Text> {
  members.identify_caller(request, database.members())
}

pub fn main() {
  system.private_file_modes()  // The saved data holds the secrets.
  host = settings.host("HOST") else "127.0.0.1"
  port = settings.port("PORT") else 8080

  // JSON can take six bytes for each byte of a message.
  http_config = http.Config {
    max_body: 512 << 10,
    calls_per_tenant: 16,
    staff_role: staff_role,
    logged_params: ["id", "name", "number"],
  }

  // Check the settings first, since opening the data may upgrade it, and that can't be undone.
  http_config.validate(host)
  with saved_state.Store = database.open() {
    members.add_admin_from_env("ADMIN_NAME", "ADMIN_PASSWORD", database, role: admin_role)
    cores.each(config.core_count(port), _ => {
      http.serve(
        host,
        port,
        http_config,
        sign_in,
        http.coded_errors,
        add_routes,
        store: database.upkeep(),
      )
    })
  }
}
