// Finds the times at which a producer could book a guest.
import error
import json { Json }
import time
import server/db { Tx }
import server/http
import server/verbs { Verbs }
import ./access { Producer }
import ./airtime { Search, Step }
import ./availability { Length }
import ./refusals
import ./stored
import ./times { Day, Instant, Local, WallTime, minutes_per_day }

pub fn add_routes(edit router: http.Router<Text>) {
  router.with(http.Options { cpu: 2s }, group => group.query("GET /guests/:id/slots", list_slots))
}

const most_days = 31

// The dates are the studio's, and both are included.
data Wanted is http.Query { from: Day, to: Day, minutes: Length, step: Step = 15 }

// Either time can be booked as it's written.
data Slot is Json { starts_at: Instant, studio_time: WallTime, guest_time: WallTime }
data Slots is Json { slots: List<Slot> }

fn list_slots(producer: Producer, edit tx: Tx, id: Int, wanted: Wanted) -> Slots {
  if not (0 <= time.days_between(wanted.from, wanted.to) < most_days) {
    fail error.bad_request("from and to must cover 1 to {most_days} days")
  }

  _ = error.found(tx.one<Int>("select id from {access.all_guests(producer)} where id = {id}"))
  var atlas = stored.Atlas()
  setting = atlas.setting(edit tx, id) else fail refusals.no_itinerary()

  // A clock that goes back over midnight shows a date in two stretches. So this searches every
  // instant at which any clock could show the dates, and keeps those at which the studio's does.
  search = Search {
    from: Instant(Int(times.midnight(wanted.from)) - minutes_per_day),
    until: Instant(Int(times.midnight(wanted.to)) + 2 * minutes_per_day),
    minutes: wanted.minutes,
    step: wanted.step,
  }

  taken = stored.airtime_near(edit tx, search.from, search.until)
  starts = airtime.find_slots(setting, taken, search).filter(start => {
    wanted.from <= setting.studio.local_at(start).date() <= wanted.to
  })

  Slots {
    slots: starts.map(start => Slot {
      starts_at: start,
      studio_time: setting.studio.in_brief(start),
      guest_time: setting.guest.clock.in_brief(start),
    }),
  }
}
