// What guests supply about themselves, and producers read.
import error
import json { Json }
import sql { Row }
import server/db { Db, Page, Tx }
import server/http
import server/owned
import server/verbs { Verbs }
import ./access { EditsGuest, Producer, SeesGuest }
import ./availability { Window }
import ./clocks { WallClock }
import ./itineraries { Itinerary, WrittenLeg }
import ./refusals
import ./retiming { Retimed }
import ./stored
import ./times { Instant, WallTime }
import ./travel
import ./turns { wait_for_turn }

pub fn add_routes(edit router: http.Router<Text>) {
  router.query("GET /guests", list_guests)
  router.query("GET /guests/:id/itinerary", show_itinerary)
  router.query("GET /guests/:id/hours", show_hours)
  router.with(retiming.limits, group => {
    group.change("PUT /guests/:id/itinerary", replace_itinerary)
    group.change("PUT /guests/:id/hours", replace_hours)
  })
}

data Guest is Json, Row { id: Int, name: Text }

fn list_guests(producer: Producer, edit tx: Tx, paging: owned.Wanted<100>) -> Page<Guest> {
  tx.page<Guest>(access.all_guests(producer), "id", paging.page())
}

fn show_itinerary(caller: SeesGuest, edit tx: Tx) -> Itinerary {
  error.found(stored.itinerary(edit tx, caller.guest_id))
}

data LegRow is Row { guest_id: Int, position: Int, leg: WrittenLeg }

fn replace_itinerary(caller: EditsGuest, edit tx: Tx, new: Itinerary) -> Retimed {
  claim never uses Db.write except [wait_for_turn, save_itinerary, retiming.for_guest]
  claim before save_itinerary(_, _, saved) { check_itinerary(new: saved) returned _ }
  claim if succeeds { save_itinerary(new: new) returned _ }
  claim if succeeds {
    after save_itinerary returned _ { retiming.for_guest returned _ }
  }

  wait_for_turn(edit tx)
  check_itinerary(edit tx, new)
  save_itinerary(caller, edit tx, new)
  retiming.for_guest(caller, edit tx)
}

fn save_itinerary(caller: EditsGuest, edit tx: Tx, new: Itinerary) {
  guest_id = caller.guest_id
  legs = new.legs_to_keep()
  rows = List.filled_by(legs.size, position => LegRow { guest_id, position, leg: legs[position] })
  tx.execute("""
    insert into {access.own_itinerary(caller)} (guest_id, home_place_id)
    values ({guest_id}, {new.home_place_id})
    on conflict (guest_id) do update set home_place_id = excluded.home_place_id
    """)
  tx.execute("delete from {access.own_legs(caller)}")
  _ = tx.insert_all(access.own_legs(caller), rows)
}

fn check_itinerary(edit tx: Tx, new: Itinerary) {
  claim if succeeds and new.has_journey() { check_journeys returned _ }

  if not new.has_journey() and Set.of(new.legs.map(leg => leg.from)).size < new.legs.size {
    fail error.with_field(error.bad_request("has two on the same date"), "legs")
  }

  named = new.legs.map(leg => leg.place_id) + [new.home_place_id]
  known = tx.all<Int>("select id from {access.places()} where id = any({named})")
  if named.first_where(id => not known.has(id)) is some(id) {
    fail error.new(422, "there's no place {id}", code: "unknown_place")
  }

  if new.has_journey() {
    var atlas = stored.Atlas()
    home = atlas.place(edit tx, new.home_place_id)
    check_journeys(home.value, atlas.legs(edit tx, new))
  }
}

spec fn names_an_instant(clock: WallClock, given: WallTime) -> Bool {
  any at: Instant { clock.names(given, at) }
}

fn check_journeys(home: WallClock, legs: [travel.Leg]) {
  claim succeeds
    == (travel.is_in_order(home, legs) and every i, leg in legs {
      if leg.way is :journey(journey) {
        names_an_instant(travel.origin_after(home, legs[..i]), journey.departs)
          and names_an_instant(leg.place.value, journey.arrives)
      }
    })

  for i, leg in legs {
    :journey(journey) = leg.way else continue
    check_time("legs[{i}].departs", travel.origin_after(home, legs[..i]), journey.departs)
    check_time("legs[{i}].arrives", leg.place.value, journey.arrives)
  }

  if not travel.is_in_order(home, legs) {
    fail error.new(
      422,
      "a journey must arrive after it departs, and each leg must follow the one before",
      code: "legs_out_of_order",
    )
  }
}

fn check_time(field: Str, clock: WallClock, given: WallTime) {
  claim succeeds == names_an_instant(clock, given)

  _ = clock.instant_for(given) catch refusal {
    fail error.with_field(refusals.of_time(refusal, clock, given), field)
  }
}

type Windows = List<Window> where it.size <= 100, "can have at most 100 windows"
data Hours is Json { hours: Windows }

fn show_hours(caller: SeesGuest, edit tx: Tx) -> Hours {
  Hours { hours: stored.hours(edit tx, caller.guest_id) }
}

data WindowRow is Row { guest_id: Int, position: Int, window: Window }

fn replace_hours(caller: EditsGuest, edit tx: Tx, new: Hours) -> Retimed {
  claim never uses Db.write except [wait_for_turn, save_hours, retiming.for_guest]
  claim if succeeds { save_hours(new: new) returned _ }
  claim if succeeds {
    after save_hours returned _ { retiming.for_guest returned _ }
  }

  wait_for_turn(edit tx)
  save_hours(caller, edit tx, new)
  retiming.for_guest(caller, edit tx)
}

fn save_hours(caller: EditsGuest, edit tx: Tx, new: Hours) {
  rows = List.filled_by(new.hours.size, position => {
    WindowRow { guest_id: caller.guest_id, position, window: new.hours[position] }
  })

  tx.execute("delete from {access.own_hours(caller)}")
  _ = tx.insert_all(access.own_hours(caller), rows)
}
