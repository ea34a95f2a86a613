// A service that checks each shipment's documents against a letter of credit. Any number of copies
// can share the database. NOTES.md has the rules that must always hold.

import cores
import keys
import settings
import system
import server/config
import server/db { Db, Tx }
import server/http
import ./access { Role }
import ./accounts
import ./amendment_routes
import ./credit_routes
import ./database
import ./presentation_routes
import ./refusals
import ./shipment_routes
import ./stored
import ./waiver_routes

// Whichever route records a presentation, it's of an open set that was read in the same
// transaction, under that set's credit, with just what its check found for that day, and with an
// invoice that can be counted.
claim before stored.add_presentation(_, _, credit_id, set, day, found) inside db.change {
  set.presented_on is none and any stored.shipment returned some((credit, _)) {
    stored.was_read(credit, set)
      and credit_id == credit.id
      and stored.are_discrepancies_of(credit, set, day, found)
      and refusals.can_be_counted(credit.currency, credit.terms(), set.documents)
  }
}

// No invoice line that describes the credit's goods goes to the bank and counts for none of them.
claim before stored.add_presentation(_, _, _, set, _, _) inside db.change {
  any stored.shipment returned some((credit, _)) {
    stored.was_read(credit, set) and refusals.hides_no_goods(credit.terms(), set.documents)
  }
}

// There's no other way to add one.
claim never uses access.presentations except [stored.add_presentation]

claim never uses access.live_presentations except [
  stored.return_presentation,
  stored.recorded_discrepancies,
  stored.shipment_rows,
]

fn add_routes(edit router: http.Router<Text>) {
  claim before http.Router.adds(_, route, _) {
    route.entry is :credential | :staff or route.text == "GET /healthz"
  }

  accounts.add_routes(edit router)

  // Most of these read a whole credit, which takes seconds if it's at all of its limits.
  router.with(http.Options { cpu: 20s }, group => {
    credit_routes.add_routes(edit group)
    amendment_routes.add_routes(edit group)
    shipment_routes.add_routes(edit group)
    presentation_routes.add_routes(edit group)
    waiver_routes.add_routes(edit group)
  })

  router.health("/healthz", () => true)
}

// HOSTS lists the names that the server answers to, and DATABASE_URL names the database.
fn main() {
  system.private_file_modes()  // so that this machine's other users can't read what it saves
  host = settings.host("HOST") else "127.0.0.1"
  port = settings.port("PORT") else 8080
  admin_token = Keys.get("ADMIN_TOKEN") else fail config.invalid("ADMIN_TOKEN", "it isn't set")
  if not keys.has_min_size(admin_token, 16) {
    fail config.invalid("ADMIN_TOKEN", "it's under 16 bytes, so it could be guessed")
  }

  http_config = http.Config { max_body: 262_144, staff_role: Int(Role.admin) }

  // Check the settings first, since a migration can't be undone.
  http_config.validate(host)

  // Transactions behave as if they ran one at a time, across all copies of the server. So what a
  // handler has checked is still true when it commits.
  var opened = db.open_from_settings(db.all_serializable())
  opened.migrate<database.Migrations>()

  // Up to four cores serve requests. They share what's created above, and the database's
  // connections. Each has its own copy of anything that's created inside this call.
  cores.each(config.core_count(port), _ => {
    with Db = opened {
      http.serve(
        host,
        port,
        http_config,
        request => access.sign_in(request, admin_token),
        http.json_errors,
        add_routes,
      )
    }
  })
}
