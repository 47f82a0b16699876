// Reads what a booking's time depends on: clocks, travels, hours and the airtime that's taken.
import server/db { Tx }
import ./access
import ./airtime { Setting, Span }
import ./availability { Guest, Window, longest_interview }
import ./clocks { Change, WallClock }
import ./itineraries { Itinerary, WrittenLeg }
import ./times { Instant, Offset, widest_shift }
import ./travel

// The migration that made the table of places added this one.
pub const studio_id = 1

// Returns none if there's no such place.
pub fn place_clock(edit tx: Tx, place_id: Int) -> WallClock? {
  first = try tx.one<Offset>("select first_offset from {access.places()} where id = {place_id}")
  changes = tx.all<Change>("select * from {access.clock_changes()} where place_id = {place_id}")
  WallClock.of(first, changes) else panic("the primary key keeps a place's changes apart")
}

// Returns none if the guest hasn't supplied one.
pub fn itinerary(edit tx: Tx, guest_id: Int) -> Itinerary? {
  home_place_id =
    try tx.one<Int>("select home_place_id from {access.itineraries()} where guest_id = {guest_id}")
  legs = tx.all<WrittenLeg>(
    "select * from {access.legs()} where guest_id = {guest_id} order by position"
  )
  Itinerary { home_place_id, legs }
}

// Returns the guests who live at a place, or have a leg there.
pub fn visitors(edit tx: Tx, place_id: Int) -> List<Int> {
  tx.all<Int>("select guest_id from {access.itineraries()} where home_place_id = {place_id}")
    + tx.all<Int>("select guest_id from {access.legs()} where place_id = {place_id}")
}

pub fn hours(edit tx: Tx, guest_id: Int) -> List<Window> {
  tx.all<Window>(
    "select * from {access.free_hours()} where guest_id = {guest_id} order by position"
  )
}

pub fn now() -> Instant {
  times.minute_of(Clock.now()) else panic("it's before the year 9999")
}

// Remembers each place's clock, so that it's read once. Don't keep one past its transaction.
pub type Atlas { known: Map<Int, Frozen<WallClock>> = Map() }

pub fn Atlas.new() -> Atlas { Atlas {} }

pub fn Atlas.place(edit self, edit tx: Tx, id: Int) -> Frozen<WallClock> {
  if @known.get(id) is some(clock) { return clock }
  clock = Frozen.of(place_clock(edit tx, id) else panic("places are never deleted"))
  @known[id] = clock
  clock
}

pub fn Atlas.legs(edit self, edit tx: Tx, trip: Itinerary) -> List<travel.Leg> {
  trip.legs.map(leg => travel.Leg { way: leg.way(), place: @place(edit tx, leg.place_id) })
}

fn Atlas.guest(edit self, edit tx: Tx, trip: Itinerary, windows: [Window]) -> Guest {
  home = @place(edit tx, trip.home_place_id)
  travel.guest(home.value, @legs(edit tx, trip), windows)
}

// Returns none if the guest has no itinerary. It doesn't need their hours.
pub fn Atlas.guest_clock(edit self, edit tx: Tx, guest_id: Int) -> WallClock? {
  trip = try itinerary(edit tx, guest_id)
  @guest(edit tx, trip, []).clock
}

// Returns none if the guest has no itinerary.
pub fn Atlas.setting(edit self, edit tx: Tx, guest_id: Int) -> Setting? {
  trip = try itinerary(edit tx, guest_id)
  guest = @guest(edit tx, trip, hours(edit tx, guest_id))
  Setting { studio: @place(edit tx, studio_id).value, guest, now: now() }
}

// Returns all the airtime that could overlap an interview which starts from `first` to `last`. A
// booking that's in doubt holds two spans, which are both past once that has run out. One that's to
// be clarified has a span for each occurrence. Those are indexed by the first.
pub fn airtime_near(
  edit tx: Tx,
  first: Instant,
  last: Instant,
  except_id: Int? = none,
) -> List<Span> {
  reach = 1m * longest_interview
  tx.all<Span>("""
    select starts_at, minutes from (
      select id, starts_at, minutes from {access.airtime()} booked
      union all
      select id, late_start, minutes from {access.airtime()} in_doubt
      union all
      select id, unnest(held_starts), minutes from {access.airtime()} to_clarify
      where status = 'repeated_time'
        and held_starts[1] > {first.moment() - reach - 1m * widest_shift}
        and held_starts[1] < {last.moment() + reach}
    ) held
    where starts_at > {first.moment() - reach} and starts_at < {last.moment() + reach}
      and id is distinct from {except_id}
    """)
}
