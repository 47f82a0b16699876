// Converts between instants and local times.
import error
import json { Json }
import server/db { Tx }
import server/http { SignedIn }
import server/verbs { Verbs }
import ./access { SeesGuest }
import ./clocks { WallClock }
import ./refusals
import ./stored
import ./times { Instant, WallTime }

pub fn add_routes(edit router: http.Router<Text>) {
  router.query("GET /places/:id/time", time_at_place)
  router.query("GET /guests/:id/time", time_for_guest)
}

// A caller gives one of these, and gets both.
data Question is http.Query { at: Moment? = none, local: WallTime? = none }
data Answer is Json { at: Instant, local: WallTime }

fn convert(clock: WallClock, question: Question) -> Answer {
  claim if succeeds { result.local == clock.in_full(result.at) }

  // An instant converts to the minute that it falls in.
  claim if question.at is some(moment) and question.local is none {
    every at: Instant { at.includes(moment) == (succeeds and result.at == at) }
  }

  // A local time converts exactly when it names one instant, and is otherwise refused.
  claim if question.at is none and question.local is some(given) {
    every at: Instant { clock.names(given, at) == (succeeds and result.at == at) }
  }

  // So the local time in an answer converts back to the same minute.
  claim every at: Instant {
    if question.at is none and question.local == clock.in_full(at) { succeeds and result.at == at }
  }

  at = match (question.at, question.local) {
    (some(moment), none) =>
      error.check_field("at", times.minute_of(moment), "must be in the years 1 to 9998")
    (none, some(given)) => clock.instant_for(given) catch refusal {
      fail refusals.of_time(refusal, clock, given)
    }
    else => fail error.bad_request("give either at or local")
  }

  Answer { at, local: clock.in_full(at) }
}

fn time_at_place(_: SignedIn<Text>, edit tx: Tx, id: Int, question: Question) -> Answer {
  convert(error.found(stored.place_clock(edit tx, id)), question)
}

fn time_for_guest(caller: SeesGuest, edit tx: Tx, question: Question) -> Answer {
  var atlas = stored.Atlas()
  convert(atlas.guest_clock(edit tx, caller.guest_id) else fail refusals.no_itinerary(), question)
}
