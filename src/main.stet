// A radio station's booking service, for guests who travel among places that change their clocks.
// Any number of copies can share the database. NOTES.md has the rules that must always hold, and
// README.md says what checks each of them.

import cores
import keys
import settings
import system
import server/config
import server/db { Db, Tx }
import server/http
import ./access { Role }
import ./accounts
import ./database
import ./notices
import ./slots
import ./bookings
import ./guests
import ./listings
import ./conversions
import ./places
import ./refusals
import ./retiming
import ./schedule
import ./stored
import ./turns { wait_for_turn }

// Only these routes change what a booking's time depends on, and each has claims that it retimes.
// A new place has no bookings yet.
claim never uses access.all_places except [places.create_place, places.replace_place]
claim never uses access.all_clock_changes except [places.create_place, places.replace_place]
claim never uses access.own_itinerary except [guests.replace_itinerary]
claim never uses access.own_legs except [guests.replace_itinerary]
claim never uses access.own_hours except [guests.replace_hours]

// Only these write a booking, and each has claims about what it saves.
claim never uses access.bookings_to_retime except [retiming.for_place, retiming.for_guest]
claim never uses access.bookings_to_mark except [notices.mark_told]

claim never uses access.own_bookings except [
  bookings.create_booking,
  bookings.move_booking,
  bookings.cancel_booking,
  bookings.confirm_aired,
]

// The harm: no request alters when an interview aired, once it's over.
claim before schedule.save(_, _, was, plan) inside db.change {
  (plan.terms == was.plan.terms and plan.timing == was.plan.timing)
    or any stored.now() returned now { not was.plan.is_over(now) }
}

// Whatever retiming reads or writes, a transaction only gets to change it once it has its turn.
claim before access.all_places inside db.change { wait_for_turn returned _ }
claim before access.all_clock_changes inside db.change { wait_for_turn returned _ }
claim before access.own_itinerary inside db.change { wait_for_turn returned _ }
claim before access.own_legs inside db.change { wait_for_turn returned _ }
claim before access.own_hours inside db.change { wait_for_turn returned _ }
claim before access.own_bookings inside db.change { wait_for_turn returned _ }
claim before access.bookings_to_mark inside db.change { wait_for_turn returned _ }
claim before access.bookings_to_retime inside db.change { wait_for_turn returned _ }

fn add_routes(edit router: http.Router<Text>) {
  accounts.add_routes(edit router)
  places.add_routes(edit router)
  conversions.add_routes(edit router)
  guests.add_routes(edit router)
  listings.add_routes(edit router)
  bookings.add_routes(edit router)
  slots.add_routes(edit router)
  notices.add_routes(edit router)
  router.health("/healthz", () => true)
}

// HOSTS lists the names that the server answers to, and DATABASE_URL names the database.
fn main() {
  system.private_file_modes()  // so that this machine's other users can't read what it saves
  host = settings.host("HOST") else "127.0.0.1"
  port = settings.port("PORT") else 8080
  admin_token = Keys.get("ADMIN_TOKEN") else fail config.invalid("ADMIN_TOKEN", "it isn't set")
  if not keys.has_min_size(admin_token, 16) {
    fail config.invalid("ADMIN_TOKEN", "it's under 16 bytes, so it could be guessed")
  }

  http_config = http.Config { max_body: 262_144, staff_role: Int(Role.admin) }

  // Check the settings first, since a migration can't be undone.
  http_config.validate(host)

  // Transactions behave as if they ran one at a time, across all copies of the server. So what a
  // handler has checked is still true when it commits.
  var opened = db.open_from_settings(db.all_serializable())
  opened.migrate<database.Migrations>()

  // Up to four cores serve requests. They share what's created above, and the database's
  // connections. Each has its own copy of anything that's created inside this call.
  cores.each(config.core_count(port), _ => {
    with Db = opened {
      http.serve(
        host,
        port,
        http_config,
        request => access.sign_in(request, admin_token),
        refusals.to_response,
        add_routes,
      )
    }
  })
}
