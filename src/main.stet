// A service that turns transmission teardown lists into purchase orders. NOTES.md lists the rules
// that must always hold, and README.md says what checks each of them.

import cores
import settings
import system
import server/auth
import server/config
import server/http
import server/members
import server/private_rows
import server/saved_state
import ./access
import ./accounts
import ./answers
import ./backorders
import ./batches
import ./deliveries
import ./lists
import ./paperwork
import ./proposals
import ./refusals
import ./shops
import ./state { database }
import ./stock
import ./suppliers
import ./waiting_jobs

// A shop's rows can only be read for someone who works there. That takes this claim and those on
// the two functions that it lists. It trusts sign-in, and doesn't hide keys or counts.
claim never uses private_rows.read_as except [access.staff, access.writing_staff]

// The rules on stored data would take any other use of `adjust` for a recount.
claim never uses stock.adjust except [batches.save, deliveries.record]

fn add_routes(edit router: http.Router<Text>) {
  accounts.add_routes(edit router)
  shops.add_routes(edit router)
  stock.add_routes(edit router)
  suppliers.add_routes(edit router)
  lists.add_routes(edit router)
  proposals.add_routes(edit router)
  answers.add_routes(edit router)
  batches.add_routes(edit router)
  paperwork.add_routes(edit router)
  deliveries.add_routes(edit router)
  backorders.add_routes(edit router)
  waiting_jobs.add_routes(edit router)
  router.health("/healthz", () => true)
}

fn sign_in(request: http.SignInRequest) -> auth.SignIn<Text> {
  members.identify_caller(request, database.members())
}

// HOSTS lists the names that the server answers to, and DATA is the folder for its data.
fn main() {
  system.private_file_modes()  // so that this machine's other users can't read what it saves
  host = settings.host("HOST") else "127.0.0.1"
  port = settings.port("PORT") else 8080
  quota = batches.Quota { entries: settings.int("BATCH_ENTRIES", 1) else 5_000_000 }

  http_config = http.Config {
    max_body: 65_536,
    logged_params: ["id"],  // The log shows each write's :id, so it mustn't be a secret.
  }

  // Check the settings first, since opening the data may upgrade it, and that can't be undone.
  http_config.validate(host)
  with saved_state.Store = database.open(), settings.Given = settings.give(quota) {
    // Up to four cores serve requests. They share what's provided above, and each has its own
    // copy of anything that's created inside this call.
    cores.each(config.core_count(port), _ => {
      http.serve(
        host,
        port,
        http_config,
        sign_in,
        refusals.respond,
        add_routes,
        store: database.upkeep(),
      )
    })
  }
}
