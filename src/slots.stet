// Finds the times at which a producer could book a guest.
import error
import json { Json }
import time
import server/db { Tx }
import server/http
import server/verbs { Verbs }
import ./access { Producer }
import ./airtime { Search, Setting, Span, Step }
import ./availability { Length }
import ./clocks { WallClock }
import ./refusals
import ./stored
import ./times { Day, Instant, Local, WallTime, minutes_per_day }

pub fn add_routes(edit router: http.Router<Text>) {
  router.with(http.Options { cpu: 2s }, group => group.query("GET /guests/:id/slots", list_slots))
}

const most_days = 31

// The dates are the studio's, and both are included.
data Wanted is http.Query { from: Day, to: Day, minutes: Length, step: Step = 15 }

// The studio's clock shows one of the dates at `start`, and a multiple of `step` past its midnight.
spec fn Wanted.asks_for(self, studio: WallClock, start: Instant) -> Bool {
  local = studio.local_at(start)
  @from <= local.date() <= @to and local.minute_of_day() % @step == 0
}

// A clock that goes back over midnight shows a date in two stretches. So this takes in every
// instant at which any clock could show the dates.
fn Wanted.search(self) -> Search {
  Search {
    from: Instant(Int(times.midnight(@from)) - minutes_per_day),
    until: Instant(Int(times.midnight(@to)) + 2 * minutes_per_day),
    minutes: @minutes,
    step: @step,
  }
}

fn Wanted.starts(self, setting: Setting, taken: [Span]) -> List<Instant> {
  claim every start: Instant {
    result.has(start)
      == (@asks_for(setting.studio, start) and airtime.is_workable(setting, taken, start, @minutes))
  }

  claim every i in 0..result.size {
    every j in 0..i { result[j] < result[i] }
  }

  airtime.find_slots(setting, taken, @search())
    .filter(start => { @from <= setting.studio.local_at(start).date() <= @to })
}

data Slot is Json { starts_at: Instant, studio_time: WallTime, guest_time: WallTime }
data Slots is Json { slots: List<Slot> }

fn slot_at(setting: Setting, start: Instant) -> Slot {
  // Either time can be booked as it's written.
  claim result.starts_at == start
  claim setting.studio.names(result.studio_time, start)
  claim setting.guest.clock.names(result.guest_time, start)

  Slot {
    starts_at: start,
    studio_time: setting.studio.in_brief(start),
    guest_time: setting.guest.clock.in_brief(start),
  }
}

fn list_slots(producer: Producer, edit tx: Tx, id: Int, wanted: Wanted) -> Slots {
  claim if succeeds {
    any stored.Atlas.setting(_, _, guest_id) returned some(setting) {
      any stored.airtime_near(_, first, last, left_out) returned taken {
        guest_id == id
          and first == wanted.search().from
          and last == wanted.search().until
          and left_out is none
          and result.slots == wanted.starts(setting, taken).map(start => slot_at(setting, start))
      }
    }
  }

  if not (0 <= time.days_between(wanted.from, wanted.to) < most_days) {
    fail error.bad_request("from and to must cover 1 to {most_days} days")
  }

  _ = error.found(tx.one<Int>("select id from {access.all_guests(producer)} where id = {id}"))
  var atlas = stored.Atlas()
  setting = atlas.setting(edit tx, id) else fail refusals.no_itinerary()

  search = wanted.search()
  taken = stored.airtime_near(edit tx, search.from, search.until)
  Slots { slots: wanted.starts(setting, taken).map(start => slot_at(setting, start)) }
}
