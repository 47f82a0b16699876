// A plain model of the whole server, which shares no code with it. model_driver.tests compares the
// two, on the histories in model_histories.tests.
//
// The model counts ticks of half an hour from Monday 2027-03-01T00:00. Everything happens around
// that day's end, so that bookings, clock changes and travels keep running into each other.

pub const ticks_per_day = 48

pub type Tick = Int where 42 <= it <= 54
pub type Shift = Int where -4 <= it <= 4
pub type Site = studio | east | west
pub type Who = gia | gus
pub type Host = pat | pam | ada  // Two producers, and an administrator.
pub type Caller = host(Host) | guest(Who)
pub type Side = studio | guest
pub type Pick = Int where 0 <= it <= 5

pub table Length | minutes: Int {
  half_hour      | 30
  moment         | 1
  just_over      | 31
  hour           | 60
  long           | 150
  longest        | 720
}

pub data Reset { at: Tick, shift: Shift }
pub type Resets = List<Reset> where it.size <= 3
pub data Rule { first: Shift = 0, resets: Resets = [] }

pub data Said { local: Int, offset: Int? = none }
pub data Ask { side: Side, local: Tick, offset: Shift? = none }

// `before` and `after` are ticks at the airports.
pub data Flight { departs: Tick, arrives: Tick, offsets: [Shift?; 2], before: Few, after: Few }
pub type Few = Int where 0 <= it <= 2
pub type Way = on_day(Few) | by_air(Flight)
pub data Stop { site: Site, way: Way }
pub type Stops = List<Stop> where it.size <= 3
pub data Route { home: Site = :east, stops: Stops = [] }

// The lists are indexed by Side. `told_status` is the status when that side was last told.
pub data Entry {
  id: Int,
  host: Host,
  who: Who,
  side: Side,
  agreed: Said,
  minutes: Int,
  status: Text = "",
  start: Int? = none,
  last_start: Int = 0,
  may_start: Int? = none,
  holds: List<Int> = [],
  has_aired: Bool = false,
  is_outside_hours: Bool = false,
  is_in_transit: Bool = false,
  times: List<Said?> = [none, none],
  told: List<Said?> = [none, none],
  told_status: List<Text> = ["", ""],
  must_tell: List<Bool> = [false, false],
}

// A guest is always free, but for a nap of one tick on their own clock.
pub data Model {
  now: Int = 18,
  rules: List<Rule> = [Rule {}, Rule {}, Rule {}],
  routes: List<Route> = [Route {}, Route {}],
  naps: List<Int?> = [none, none],
  entries: List<Entry> = [],
}

// ## Clocks and journeys

pub fn ticks(from: Int, until: Int) -> List<Int> { List.filled_by(until - from, i => from + i) }
fn ticks_of(start: Int, minutes: Int) -> List<Int> { ticks(start, start + minutes.ceil_div(30)) }

fn covers(from: Int?, minutes: Int, tick: Int) -> Bool {
  from is some(start) and start * 30 <= tick * 30 < start * 30 + minutes
}

pub fn Model.local_at_site(self, site: Site, tick: Int) -> Int {
  rule = @rules[Int(site)]
  latest = rule.resets.filter(reset => reset.at <= tick).max_by(reset => reset.at)
  tick + (latest?.shift else rule.first)
}

pub fn Ask.said(self) -> Said { Said { local: @local, offset: @offset } }

pub fn Flight.departure(self) -> Said { Said { local: @departs, offset: @offsets[0] } }
pub fn Flight.arrival(self) -> Said { Said { local: @arrives, offset: @offsets[1] } }

fn Route.site_before(self, i: Int) -> Site {
  if i == 0 { @home } else { @stops[i - 1].site }
}

fn Stop.day(self) -> Int? {
  if @way is :on_day(day) { day } else { none }
}

fn Route.has_flight(self) -> Bool { @stops.any(stop => stop.way is :by_air(_)) }

fn Route.repeats_a_date(self) -> Bool {
  not @has_flight() and Set.of(@stops.map(stop => stop.day())).size < @stops.size
}

// A route with no flight is put in order of date.
fn Route.as_kept(self) -> Route {
  if @has_flight() { return self }
  Route { home: @home, stops: @stops.sorted_by(stop => stop.day() else panic("it has no flight")) }
}

fn Model.showing_at_site(self, site: Site, local: Int) -> List<Int> {
  ticks(local - 4, local + 5).filter(tick => @local_at_site(site, tick) == local)
}

// Returns the ticks that a journey's time could count as, in order.
fn Model.readings(self, site: Site, said: Said) -> List<Int> {
  found = @showing_at_site(site, said.local)
  if found.first_where(tick => said.offset == said.local - tick) is some(tick) { return [tick] }
  if not found.is_empty() { return found }
  ticks(said.local - 4, said.local + 5).filter(tick => {
    @local_at_site(site, tick - 1) < said.local < @local_at_site(site, tick)
  })
}

// Returns when a stop's leg departs and arrives. A dated one does both at once.
fn Model.passage(self, route: Route, i: Int) -> (Int, Int) {
  stop = route.stops[i]
  match stop.way {
    :on_day(day) => {
      var tick = day * ticks_per_day - 4
      while @local_at_site(stop.site, tick) < day * ticks_per_day { tick += 1 }
      (tick, tick)
    }
    :by_air(flight) => {
      arrival = @readings(stop.site, flight.arrival()).reversed()[0]
      (min(@readings(route.site_before(i), flight.departure())[0], arrival), arrival)
    }
  }
}

fn Model.is_in_order(self, route: Route) -> Bool {
  ticks(0, route.stops.size).all(i => {
    (departure, arrival) = @passage(route, i)
    (route.stops[i].way is :on_day(_) or departure < arrival)
      and (i == 0 or @passage(route, i - 1).1 <= departure)
  })
}

pub fn Model.is_under_way(self, who: Who, tick: Int, counts_airports: Bool = false) -> Bool {
  route = @routes[Int(who)]
  for i, stop in route.stops {
    :by_air(flight) = stop.way else continue
    (departure, arrival) = @passage(route, i)
    if departure <= tick < arrival { return true }
    if counts_airports and departure - flight.before <= tick < arrival + flight.after {
      return true
    }
  }

  false
}

pub fn Model.travels_during(self, who: Who, start: Int, minutes: Int) -> Bool {
  ticks_of(start, minutes).any(tick => @is_under_way(who, tick, counts_airports: true))
}

fn Model.local(self, who: Who, side: Side, tick: Int) -> Int {
  if side is :studio { return @local_at_site(:studio, tick) }
  route = @routes[Int(who)]
  for i, stop in reverse route.stops {
    if @passage(route, i).1 <= tick { return @local_at_site(stop.site, tick) }
  }

  @local_at_site(route.home, tick)
}

fn Model.showing(self, who: Who, side: Side, local: Int) -> List<Int> {
  ticks(local - 4, local + 5).filter(tick => {
    @local(who, side, tick) == local and (side is :studio or not @is_under_way(who, tick))
  })
}

// Returns the tick that a time names by its offset, which may be in the air.
fn Model.pinned(self, who: Who, side: Side, said: Said) -> Int? {
  tick = said.local - (try said.offset)
  if @local(who, side, tick) == said.local { tick } else { none }
}

fn Model.meaning(self, who: Who, side: Side, said: Said) -> Int? {
  found = @showing(who, side, said.local)
  @pinned(who, side, said) else if found.size == 1 { some(found[0]) } else { none }
}

pub fn Model.say(self, who: Who, side: Side, tick: Int) -> Said {
  local = @local(who, side, tick)
  Said { local, offset: if @showing(who, side, local) != [tick] { local - tick } else { none } }
}

// Says what changes of the rules have done to a route.
pub fn Model.oddities(self, route: Route) -> List<Text> {
  var found = List<Text>()
  for i, stop in route.stops {
    (departure, arrival) = @passage(route, i)
    if i > 0 and arrival < @passage(route, i - 1).1 { found.push("out of order") }
    :by_air(flight) = stop.way else continue
    if departure < @readings(route.site_before(i), flight.departure())[0] { found.push("backward") }
    for (name, site, local) in [
      ("departure", route.site_before(i), flight.departs),
      ("arrival", stop.site, flight.arrives),
    ] {
      count = @showing_at_site(site, local).size
      if count != 1 {
        found.push("{name} {if count == 0 { "skipped" } else { "repeated" }}")
      }
    }
  }

  found
}

// ## Bookings

pub fn Model.naps_during(self, who: Who, start: Int, minutes: Int) -> Bool {
  ticks_of(start, minutes).any(tick => @naps[Int(who)] == @local(who, :guest, tick))
}

fn Model.is_booked(self, start: Int, minutes: Int, except_id: Int) -> Bool {
  ticks_of(start, minutes).any(tick => {
    @entries.any(entry => entry.id != except_id and covers(entry.start, entry.minutes, tick))
  })
}

fn Entry.may_cover(self, tick: Int) -> Bool {
  covers(@may_start, @minutes, tick) or @holds.any(start => covers(start, @minutes, tick))
}

pub fn Model.is_taken(self, start: Int, minutes: Int, except_id: Int) -> Bool {
  @is_booked(start, minutes, except_id) or ticks_of(start, minutes).any(tick => {
    @entries.any(entry => entry.id != except_id and entry.may_cover(tick))
  })
}

pub fn Model.has_clash(self, entry: Entry) -> Bool {
  entry.start is some(start) and @is_booked(start, entry.minutes, entry.id)
}

type Verdict = granted(Int) | refused(Text)

// `found` has the time's occurrences.
fn fault_in(said: Said, found: [Int]) -> Text? {
  if found.is_empty() { return "422 skipped_time" }
  if found.size > 1 and said.offset is none { return "422 repeated_time" }
  if said.offset is some(shift) and not found.has(said.local - shift) { return "422 wrong_offset" }
  none
}

fn Model.fault_in_route(self, route: Route) -> Text? {
  for i, stop in route.stops {
    :by_air(flight) = stop.way else continue
    for (site, said) in [
      (route.site_before(i), flight.departure()),
      (stop.site, flight.arrival()),
    ] {
      if fault_in(said, @showing_at_site(site, said.local)) is some(why) { return why }
    }
  }

  if route.has_flight() and not @is_in_order(route) { "422 legs_out_of_order" } else { none }
}

fn Model.judge(
  self,
  who: Who,
  side: Side,
  said: Said,
  minutes: Int,
  except_id: Int = 0,
) -> Verdict {
  found = @showing(who, side, said.local)
  pinned = @pinned(who, side, said)
  if pinned is none and fault_in(said, found) is some(why) { return :refused(why) }
  start = pinned else found[0]
  if start <= @now { return :refused("422 time_passed") }
  if @travels_during(who, start, minutes) { return :refused("409 in_transit") }
  if @naps_during(who, start, minutes) { return :refused("409 outside_hours") }
  if @is_taken(start, minutes, except_id) { return :refused("409 airtime_taken") }
  :granted(start)
}

// Works out all that follows from an entry's terms, and from what its parties were told.
fn Model.worked_out(self, entry: Entry, is_canceled: Bool = false) -> Entry {
  meant = @meaning(entry.who, entry.side, entry.agreed)
  status: Text = match meant {
    _ if is_canceled => "canceled"
    some(tick) => if tick > @now { "scheduled" } else { "time_passed" }
    none if @showing(entry.who, entry.side, entry.agreed.local).is_empty() => "skipped_time"
    none => "repeated_time"
  }

  start = if status == "scheduled" { meant } else { none }
  Entry {
    ..entry,
    status,
    start,
    last_start: start else entry.last_start,
    may_start: none,
    holds: if status == "repeated_time" {
      @showing(entry.who, entry.side, entry.agreed.local)
    } else {
      []
    },
    is_outside_hours: start is some(tick) and @naps_during(entry.who, tick, entry.minutes),
    is_in_transit: start is some(tick) and @travels_during(entry.who, tick, entry.minutes),
    times: Side.all.map(side => start.map(tick => @say(entry.who, side, tick))),
    must_tell: Side.all.map(side => {
      if is_canceled { return entry.told_status[Int(side)] != "canceled" }
      said = entry.told[Int(side)] else return start is not none
      tick = start else return true
      @meaning(entry.who, side, said) != tick
        or (said.offset is some(shift) and said.local - shift != tick)
    }),
  }
}

fn Entry.tell(edit self, side: Side) {
  @told[Int(side)] = @times[Int(side)]
  @told_status[Int(side)] = @status
  @must_tell[Int(side)] = false
}

fn Entry.may_be_changed_by(self, host: Host) -> Bool { host == @host or host is :ada }

fn Entry.is_shown_to(self, caller: Caller) -> Bool { caller is :host(_) or caller == :guest(@who) }

fn Entry.shares_a_tick_with(self, other: Entry) -> Bool {
  start = @start else return false
  ticks_of(start, @minutes).any(tick => covers(other.start, other.minutes, tick))
}

pub fn Model.seen_by(self, caller: Caller) -> List<Entry> {
  @entries
    .filter(entry => entry.is_shown_to(caller))
    .sorted_by(entry => (entry.start is none, entry.start else 0, entry.id))
}

pub fn Model.clashes(self, caller: Caller, entry: Entry) -> List<Entry> {
  @seen_by(caller).filter(other => other.id != entry.id and other.shares_a_tick_with(entry))
}

fn Model.has_ended(self, start: Int, minutes: Int) -> Bool { start * 30 + minutes <= @now * 30 }

fn Model.is_over(self, entry: Entry) -> Bool {
  entry.may_start is none and entry.start is some(start) and @has_ended(start, entry.minutes)
}

pub fn Model.is_disturbed(self, entry: Entry) -> Bool {
  if entry.must_tell.has(true) or entry.may_start is not none { return true }
  start = entry.start else return entry.status != "canceled"
  not @has_ended(start, entry.minutes)
    and (entry.is_outside_hours or entry.is_in_transit or @has_clash(entry))
}

// Returns the ids of the entries that changed.
fn Model.retime(edit self) -> List<Int> {
  var changed = List<Int>()
  for i in 0..@entries.size {
    before = copy @entries[i]
    if before.status == "canceled" or before.has_aired { continue }
    if before.start is some(tick) and tick <= @now {
      meant = @meaning(before.who, before.side, before.agreed)
      is_in_doubt = meant is some(later) and later > tick and not @has_ended(later, before.minutes)
      @entries[i].may_start = if is_in_doubt { meant } else { none }
    } else {
      @entries[i] = @worked_out(before)
    }

    if @entries[i] != before { changed.push(before.id) }
  }

  changed
}

// ## Requests
// Each of these changes the model as a request should change the server, and says what it answers.

// `retimed` has the changed bookings, `refused` a status and a code, and `shown` the whole booking.
pub type Answer = status(Int) | refused(Text) | retimed(List<Int>) | shown(Host, Entry)

pub fn Model.set_rule(edit self, site: Site, rule: Rule) -> Answer {
  if Set.of(rule.resets.map(reset => reset.at)).size < rule.resets.size { return :status(400) }
  @rules[Int(site)] = rule
  :retimed(@retime())
}

pub fn Model.set_route(edit self, who: Who, route: Route) -> Answer {
  if route.repeats_a_date() { return :status(400) }
  if @fault_in_route(route) is some(why) { return :refused(why) }
  @routes[Int(who)] = route.as_kept()
  :retimed(@retime())
}

pub fn Model.set_nap(edit self, who: Who, nap: Int?) -> Answer {
  @naps[Int(who)] = nap
  :retimed(@retime())
}

pub fn Model.book(edit self, host: Host, who: Who, side: Side, said: Said, minutes: Int) -> Answer {
  agreed = match @judge(who, side, said, minutes) {
    :granted(start) => @say(who, side, start)
    :refused(why) => return :refused(why)
  }

  var entry = @worked_out(Entry { id: @entries.size + 1, host, who, side, agreed, minutes })
  for party in Side.all { entry.tell(party) }
  @entries.push(entry)
  :status(201)
}

pub fn Model.picked(self, pick: Pick) -> Entry { @entries[pick % @entries.size] }

// A host who changes their own booking knows of it.
fn Model.save_for(edit self, host: Host, take entry: Entry) {
  if host == entry.host { entry.tell(:studio) }
  at = entry.id - 1
  @entries[at] = entry
}

pub fn Model.move(edit self, host: Host, pick: Pick, ask: Ask) -> Answer {
  entry = @picked(pick)
  if not entry.may_be_changed_by(host) { return :status(403) }
  if @is_over(entry) { return :refused("409 already_over") }
  agreed = match @judge(entry.who, ask.side, ask.said(), entry.minutes, entry.id) {
    :granted(start) => @say(entry.who, ask.side, start)
    :refused(why) => return :refused(why)
  }

  @save_for(host, @worked_out(Entry { ..entry, side: ask.side, agreed, has_aired: false }))
  :status(200)
}

pub fn Model.cancel(edit self, host: Host, pick: Pick) -> Answer {
  entry = @picked(pick)
  if not entry.may_be_changed_by(host) { return :status(403) }
  if @is_over(entry) { return :refused("409 already_over") }
  @save_for(host, @worked_out(entry, is_canceled: true))
  :status(200)
}

pub fn Model.tell(edit self, caller: Caller, pick: Pick, side: Side) -> Answer {
  entry = @picked(pick)
  if not entry.is_shown_to(caller) { return :status(404) }
  may_tell = if caller is :host(host) { entry.may_be_changed_by(host) } else { side is :guest }
  if not may_tell { return :status(403) }
  @entries[entry.id - 1].tell(side)
  :status(204)
}

pub fn Model.confirm_aired(edit self, host: Host, pick: Pick) -> Answer {
  entry = @picked(pick)
  if not entry.may_be_changed_by(host) { return :status(403) }
  if entry.may_start is none { return :refused("409 not_in_doubt") }
  aired = Entry { ..entry, may_start: none, has_aired: true }
  @entries[aired.id - 1] = aired
  :shown(host, aired)
}

// Returns how many ticks have passed. The first call skips to the evening.
pub fn Model.pass_time(edit self) -> Int {
  passed = if @now < 42 { 42 - @now } else { 1 }
  @now += passed
  for i in 0..@entries.size {
    if @entries[i].may_start is some(tick) and @has_ended(tick, @entries[i].minutes) {
      @entries[i].may_start = none
    }
  }

  passed
}
