// Runs generated histories on the server and on a plain model, which shares no code with it. The
// model counts ticks of half an hour from Monday 2027-03-01T00:00. Everything happens around that
// day's end, so that bookings, clock changes and travels keep running into each other.
import json
import keys { KeyChecks }
import random { Rng }
import server/scenarios { Reply, TestClient, wait }
import ./station {
  Person, add_person, add_place, admin, cancel, confirm_aired, dated, journey, move, notices_for,
  refusal, rules, tell, test_keys, with_server,
}

with scenarios
with Keys, KeyChecks = test_keys()

const ticks_per_day = 48

type Tick = Int where 42 <= it <= 54
type Shift = Int where -4 <= it <= 4
type Site = studio | east | west
type Who = gia | gus
type Host = pat | pam | ada  // Two producers, and an administrator.
type Caller = host(Host) | guest(Who)
type Side = studio | guest
type Pick = Int where 0 <= it <= 5

table Length | minutes: Int {
  half_hour  | 30
  moment     | 1
  just_over  | 31
  hour       | 60
  long       | 150
  longest    | 720
}

data Reset { at: Tick, shift: Shift }
type Resets = List<Reset> where it.size <= 3
data Rule { first: Shift = 0, resets: Resets = [] }

data Said { local: Int, offset: Int? = none }
data Ask { side: Side, local: Tick, offset: Shift? = none }

// `before` and `after` are ticks at the airports.
data Flight { departs: Tick, arrives: Tick, offsets: [Shift?; 2], before: Few, after: Few }
type Few = Int where 0 <= it <= 2
type Way = on_day(Few) | by_air(Flight)
data Stop { site: Site, way: Way }
type Stops = List<Stop> where it.size <= 3
data Route { home: Site = :east, stops: Stops = [] }

type Action =
  | set_rule(Site, Rule)
  | set_route(Who, Route)
  | set_nap(Who, Tick?)
  | book(Host, Who, Ask, Length)
  | move(Host, Pick, Ask)
  | tell(Caller, Pick, Side)
  | cancel(Host, Pick)
  | confirm_aired(Host, Pick)
  | pass_time

type Actions = List<Action> where it.size <= 12

// The lists are indexed by Side. `told_status` is the status when that side was last told.
data Entry {
  id: Int,
  host: Host,
  who: Who,
  side: Side,
  agreed: Said,
  minutes: Int,
  status: Text = "",
  start: Int? = none,
  last_start: Int = 0,
  may_start: Int? = none,
  holds: List<Int> = [],
  has_aired: Bool = false,
  is_outside_hours: Bool = false,
  is_in_transit: Bool = false,
  times: List<Said?> = [none, none],
  told: List<Said?> = [none, none],
  told_status: List<Text> = ["", ""],
  must_tell: List<Bool> = [false, false],
}

// A guest is always free, but for a nap of one tick on their own clock.
data Model {
  now: Int = 18,
  rules: List<Rule> = [Rule {}, Rule {}, Rule {}],
  routes: List<Route> = [Route {}, Route {}],
  naps: List<Int?> = [none, none],
  entries: List<Entry> = [],
}

fn ticks(from: Int, until: Int) -> List<Int> { List.filled_by(until - from, i => from + i) }
fn ticks_of(start: Int, minutes: Int) -> List<Int> { ticks(start, start + minutes.ceil_div(30)) }

fn covers(from: Int?, minutes: Int, tick: Int) -> Bool {
  from is some(start) and start * 30 <= tick * 30 < start * 30 + minutes
}

fn Model.local_at_site(self, site: Site, tick: Int) -> Int {
  rule = @rules[Int(site)]
  latest = rule.resets.filter(reset => reset.at <= tick).max_by(reset => reset.at)
  tick + (latest?.shift else rule.first)
}

fn Ask.said(self) -> Said { Said { local: @local, offset: @offset } }

fn Flight.departure(self) -> Said { Said { local: @departs, offset: @offsets[0] } }
fn Flight.arrival(self) -> Said { Said { local: @arrives, offset: @offsets[1] } }

fn Route.site_before(self, i: Int) -> Site {
  if i == 0 { @home } else { @stops[i - 1].site }
}

fn Stop.day(self) -> Int? {
  if @way is :on_day(day) { day } else { none }
}

fn Route.has_flight(self) -> Bool { @stops.any(stop => stop.way is :by_air(_)) }

fn Route.repeats_a_date(self) -> Bool {
  not @has_flight() and Set.of(@stops.map(stop => stop.day())).size < @stops.size
}

// A route with no flight is put in order of date.
fn Route.as_kept(self) -> Route {
  if @has_flight() { return self }
  Route { home: @home, stops: @stops.sorted_by(stop => stop.day() else panic("it has no flight")) }
}

fn Model.showing_at_site(self, site: Site, local: Int) -> List<Int> {
  ticks(local - 4, local + 5).filter(tick => @local_at_site(site, tick) == local)
}

// Returns the ticks that a journey's time could count as, in order.
fn Model.readings(self, site: Site, said: Said) -> List<Int> {
  found = @showing_at_site(site, said.local)
  if found.first_where(tick => said.offset == said.local - tick) is some(tick) { return [tick] }
  if not found.is_empty() { return found }
  ticks(said.local - 4, said.local + 5).filter(tick => {
    @local_at_site(site, tick - 1) < said.local < @local_at_site(site, tick)
  })
}

// Returns when a stop's leg departs and arrives. A dated one does both at once.
fn Model.passage(self, route: Route, i: Int) -> (Int, Int) {
  stop = route.stops[i]
  match stop.way {
    :on_day(day) => {
      var tick = day * ticks_per_day - 4
      while @local_at_site(stop.site, tick) < day * ticks_per_day { tick += 1 }
      (tick, tick)
    }
    :by_air(flight) => {
      arrival = @readings(stop.site, flight.arrival()).reversed()[0]
      (min(@readings(route.site_before(i), flight.departure())[0], arrival), arrival)
    }
  }
}

fn Model.is_in_order(self, route: Route) -> Bool {
  ticks(0, route.stops.size).all(i => {
    (departure, arrival) = @passage(route, i)
    (route.stops[i].way is :on_day(_) or departure < arrival)
      and (i == 0 or @passage(route, i - 1).1 <= departure)
  })
}

fn Model.is_under_way(self, who: Who, tick: Int, counts_airports: Bool = false) -> Bool {
  route = @routes[Int(who)]
  for i, stop in route.stops {
    :by_air(flight) = stop.way else continue
    (departure, arrival) = @passage(route, i)
    if departure <= tick < arrival { return true }
    if counts_airports and departure - flight.before <= tick < arrival + flight.after {
      return true
    }
  }

  false
}

fn Model.travels_during(self, who: Who, start: Int, minutes: Int) -> Bool {
  ticks_of(start, minutes).any(tick => @is_under_way(who, tick, counts_airports: true))
}

fn Model.local(self, who: Who, side: Side, tick: Int) -> Int {
  if side is :studio { return @local_at_site(:studio, tick) }
  route = @routes[Int(who)]
  for i, stop in reverse route.stops {
    if @passage(route, i).1 <= tick { return @local_at_site(stop.site, tick) }
  }

  @local_at_site(route.home, tick)
}

fn Model.showing(self, who: Who, side: Side, local: Int) -> List<Int> {
  ticks(local - 4, local + 5).filter(tick => {
    @local(who, side, tick) == local and (side is :studio or not @is_under_way(who, tick))
  })
}

// Returns the tick that a time names by its offset, which may be in the air.
fn Model.pinned(self, who: Who, side: Side, said: Said) -> Int? {
  tick = said.local - (try said.offset)
  if @local(who, side, tick) == said.local { tick } else { none }
}

fn Model.meaning(self, who: Who, side: Side, said: Said) -> Int? {
  found = @showing(who, side, said.local)
  @pinned(who, side, said) else if found.size == 1 { some(found[0]) } else { none }
}

fn Model.say(self, who: Who, side: Side, tick: Int) -> Said {
  local = @local(who, side, tick)
  Said { local, offset: if @showing(who, side, local) != [tick] { local - tick } else { none } }
}

fn Model.naps_during(self, who: Who, start: Int, minutes: Int) -> Bool {
  ticks_of(start, minutes).any(tick => @naps[Int(who)] == @local(who, :guest, tick))
}

fn Model.is_booked(self, start: Int, minutes: Int, except_id: Int) -> Bool {
  ticks_of(start, minutes).any(tick => {
    @entries.any(entry => entry.id != except_id and covers(entry.start, entry.minutes, tick))
  })
}

fn Entry.may_cover(self, tick: Int) -> Bool {
  covers(@may_start, @minutes, tick) or @holds.any(start => covers(start, @minutes, tick))
}

fn Model.is_taken(self, start: Int, minutes: Int, except_id: Int) -> Bool {
  @is_booked(start, minutes, except_id) or ticks_of(start, minutes).any(tick => {
    @entries.any(entry => entry.id != except_id and entry.may_cover(tick))
  })
}

fn Model.has_clash(self, entry: Entry) -> Bool {
  entry.start is some(start) and @is_booked(start, entry.minutes, entry.id)
}

type Verdict = granted(Int) | refused(Text)

// `found` has the time's occurrences.
fn fault_in(said: Said, found: [Int]) -> Text? {
  if found.is_empty() { return "422 skipped_time" }
  if found.size > 1 and said.offset is none { return "422 repeated_time" }
  if said.offset is some(shift) and not found.has(said.local - shift) { return "422 wrong_offset" }
  none
}

fn Model.fault_in_route(self, route: Route) -> Text? {
  for i, stop in route.stops {
    :by_air(flight) = stop.way else continue
    for (site, said) in [
      (route.site_before(i), flight.departure()),
      (stop.site, flight.arrival()),
    ] {
      if fault_in(said, @showing_at_site(site, said.local)) is some(why) { return why }
    }
  }

  if route.has_flight() and not @is_in_order(route) { "422 legs_out_of_order" } else { none }
}

fn Model.judge(
  self,
  who: Who,
  side: Side,
  said: Said,
  minutes: Int,
  except_id: Int = 0,
) -> Verdict {
  found = @showing(who, side, said.local)
  pinned = @pinned(who, side, said)
  if pinned is none and fault_in(said, found) is some(why) { return :refused(why) }
  start = pinned else found[0]
  if start <= @now { return :refused("422 time_passed") }
  if @travels_during(who, start, minutes) { return :refused("409 in_transit") }
  if @naps_during(who, start, minutes) { return :refused("409 outside_hours") }
  if @is_taken(start, minutes, except_id) { return :refused("409 airtime_taken") }
  :granted(start)
}

// Works out all that follows from an entry's terms, and from what its parties were told.
fn Model.worked_out(self, entry: Entry, is_canceled: Bool = false) -> Entry {
  meant = @meaning(entry.who, entry.side, entry.agreed)
  status: Text = match meant {
    _ if is_canceled => "canceled"
    some(tick) => if tick > @now { "scheduled" } else { "time_passed" }
    none if @showing(entry.who, entry.side, entry.agreed.local).is_empty() => "skipped_time"
    none => "repeated_time"
  }

  start = if status == "scheduled" { meant } else { none }
  Entry {
    ..entry,
    status,
    start,
    last_start: start else entry.last_start,
    may_start: none,
    holds: if status == "repeated_time" {
      @showing(entry.who, entry.side, entry.agreed.local)
    } else {
      []
    },
    is_outside_hours: start is some(tick) and @naps_during(entry.who, tick, entry.minutes),
    is_in_transit: start is some(tick) and @travels_during(entry.who, tick, entry.minutes),
    times: Side.all.map(side => start.map(tick => @say(entry.who, side, tick))),
    must_tell: Side.all.map(side => {
      if is_canceled { return entry.told_status[Int(side)] != "canceled" }
      said = entry.told[Int(side)] else return start is not none
      tick = start else return true
      @meaning(entry.who, side, said) != tick
        or (said.offset is some(shift) and said.local - shift != tick)
    }),
  }
}

fn Entry.tell(edit self, side: Side) {
  @told[Int(side)] = @times[Int(side)]
  @told_status[Int(side)] = @status
  @must_tell[Int(side)] = false
}

fn Entry.may_be_changed_by(self, host: Host) -> Bool { host == @host or host is :ada }

fn Entry.is_shown_to(self, caller: Caller) -> Bool { caller is :host(_) or caller == :guest(@who) }

fn Entry.shares_a_tick_with(self, other: Entry) -> Bool {
  start = @start else return false
  ticks_of(start, @minutes).any(tick => covers(other.start, other.minutes, tick))
}

fn Model.seen_by(self, caller: Caller) -> List<Entry> {
  @entries
    .filter(entry => entry.is_shown_to(caller))
    .sorted_by(entry => (entry.start is none, entry.start else 0, entry.id))
}

fn Model.clashes(self, caller: Caller, entry: Entry) -> List<Entry> {
  @seen_by(caller).filter(other => other.id != entry.id and other.shares_a_tick_with(entry))
}

fn Model.has_ended(self, start: Int, minutes: Int) -> Bool { start * 30 + minutes <= @now * 30 }

fn Model.is_over(self, entry: Entry) -> Bool {
  entry.may_start is none and entry.start is some(start) and @has_ended(start, entry.minutes)
}

fn Model.is_disturbed(self, entry: Entry) -> Bool {
  if entry.must_tell.has(true) or entry.may_start is not none { return true }
  start = entry.start else return entry.status != "canceled"
  not @has_ended(start, entry.minutes)
    and (entry.is_outside_hours or entry.is_in_transit or @has_clash(entry))
}

// Returns the ids of the entries that changed.
fn Model.retime(edit self) -> List<Int> {
  var changed = List<Int>()
  for i in 0..@entries.size {
    before = copy @entries[i]
    if before.status == "canceled" or before.has_aired { continue }
    if before.start is some(tick) and tick <= @now {
      meant = @meaning(before.who, before.side, before.agreed)
      is_in_doubt = meant is some(later) and later > tick and not @has_ended(later, before.minutes)
      @entries[i].may_start = if is_in_doubt { meant } else { none }
    } else {
      @entries[i] = @worked_out(before)
    }

    if @entries[i] != before { changed.push(before.id) }
  }

  changed
}

// ## Requests
// Each of these changes the model as a request should change the server, and says what it answers.

// `retimed` has the changed bookings, `refused` a status and a code, and `shown` the whole booking.
type Answer = status(Int) | refused(Text) | retimed(List<Int>) | shown(Host, Entry)

fn Model.set_rule(edit self, site: Site, rule: Rule) -> Answer {
  if Set.of(rule.resets.map(reset => reset.at)).size < rule.resets.size { return :status(400) }
  @rules[Int(site)] = rule
  :retimed(@retime())
}

fn Model.set_route(edit self, who: Who, route: Route) -> Answer {
  if route.repeats_a_date() { return :status(400) }
  if @fault_in_route(route) is some(why) { return :refused(why) }
  @routes[Int(who)] = route.as_kept()
  :retimed(@retime())
}

fn Model.set_nap(edit self, who: Who, nap: Int?) -> Answer {
  @naps[Int(who)] = nap
  :retimed(@retime())
}

fn Model.book(edit self, host: Host, who: Who, side: Side, said: Said, minutes: Int) -> Answer {
  agreed = match @judge(who, side, said, minutes) {
    :granted(start) => @say(who, side, start)
    :refused(why) => return :refused(why)
  }

  var entry = @worked_out(Entry { id: @entries.size + 1, host, who, side, agreed, minutes })
  for party in Side.all { entry.tell(party) }
  @entries.push(entry)
  :status(201)
}

fn Model.picked(self, pick: Pick) -> Entry { @entries[pick % @entries.size] }

// A host who changes their own booking knows of it.
fn Model.save_for(edit self, host: Host, take entry: Entry) {
  if host == entry.host { entry.tell(:studio) }
  at = entry.id - 1
  @entries[at] = entry
}

fn Model.move(edit self, host: Host, pick: Pick, ask: Ask) -> Answer {
  entry = @picked(pick)
  if not entry.may_be_changed_by(host) { return :status(403) }
  if @is_over(entry) { return :refused("409 already_over") }
  agreed = match @judge(entry.who, ask.side, ask.said(), entry.minutes, entry.id) {
    :granted(start) => @say(entry.who, ask.side, start)
    :refused(why) => return :refused(why)
  }

  @save_for(host, @worked_out(Entry { ..entry, side: ask.side, agreed, has_aired: false }))
  :status(200)
}

fn Model.cancel(edit self, host: Host, pick: Pick) -> Answer {
  entry = @picked(pick)
  if not entry.may_be_changed_by(host) { return :status(403) }
  if @is_over(entry) { return :refused("409 already_over") }
  @save_for(host, @worked_out(entry, is_canceled: true))
  :status(200)
}

fn Model.tell(edit self, caller: Caller, pick: Pick, side: Side) -> Answer {
  entry = @picked(pick)
  if not entry.is_shown_to(caller) { return :status(404) }
  may_tell = if caller is :host(host) { entry.may_be_changed_by(host) } else { side is :guest }
  if not may_tell { return :status(403) }
  @entries[entry.id - 1].tell(side)
  :status(204)
}

fn Model.confirm_aired(edit self, host: Host, pick: Pick) -> Answer {
  entry = @picked(pick)
  if not entry.may_be_changed_by(host) { return :status(403) }
  if entry.may_start is none { return :refused("409 not_in_doubt") }
  aired = Entry { ..entry, may_start: none, has_aired: true }
  @entries[aired.id - 1] = aired
  :shown(host, aired)
}

// Returns how many ticks have passed. The first call skips to the evening.
fn Model.pass_time(edit self) -> Int {
  passed = if @now < 42 { 42 - @now } else { 1 }
  @now += passed
  for i in 0..@entries.size {
    if @entries[i].may_start is some(tick) and @has_ended(tick, @entries[i].minutes) {
      @entries[i].may_start = none
    }
  }

  passed
}

// ## The server's side

data Cast { hosts: List<Person>, guests: List<Person> }

fn Cast.client(self, caller: Caller) -> TestClient {
  match caller {
    :host(host) => @hosts[Int(host)].client
    :guest(who) => @guests[Int(who)].client
  }
}

fn hours_text(count: Int) -> Text { "{(count / 2).zero_pad(2)}:{(count % 2 * 30).zero_pad(2)}" }

fn shift_text(shift: Int) -> Text {
  "{if shift < 0 { "-" } else { "+" }}{hours_text(shift.abs())}"
}

fn date_text(day: Int) -> Text { "2027-03-0{1 + day}" }

fn tick_text(tick: Int) -> Text {
  "{date_text(tick / ticks_per_day)}T{hours_text(tick % ticks_per_day)}"
}

fn instant_text(tick: Int) -> Text { "{tick_text(tick)}:00Z" }

fn Said.text(self) -> Text {
  tick_text(@local) + if @offset is some(shift) { shift_text(shift) } else { "" }
}

fn Stop.leg_json(self) -> Text {
  place_id = Int(@site) + 1
  match @way {
    :on_day(day) => dated(date_text(day), place_id)
    :by_air(flight) => {
      airports = (30 * flight.before, 30 * flight.after)
      journey(flight.departure().text(), flight.arrival().text(), place_id, airports)
    }
  }
}

fn Side.party(self) -> Str {
  if self is :studio { "producer" } else { "guest" }
}

fn as_json(said: Said?) -> Text {
  if said is some(time) { json.quote(time.text()) } else { "null" }
}

fn hours_around(nap: Int?) -> Text {
  var windows = List<Text>()
  for day, name in ["monday", "tuesday", "wednesday"] {
    parts: List<(Int, Int)> = if nap is some(tick) and tick / ticks_per_day == day {
      [(0, tick % ticks_per_day), (tick % ticks_per_day + 1, ticks_per_day)]
    } else {
      [(0, ticks_per_day)]
    }

    for (from, until) in parts.filter(((from, until)) => from < until) {
      window = json.object().text("day", name).text("from", hours_text(from))
      windows.push(window.text("until", hours_text(until)).finish())
    }
  }

  "\{\"hours\":[{windows.join(",")}]}"
}

fn send_rule(site: Site, rule: Rule) -> Reply {
  changes = rule.resets.map(reset => (instant_text(reset.at), shift_text(reset.shift)))
  body = rules(site.name, shift_text(rule.first), changes.map(((at, to)) => (at[..], to[..])))
  admin().put("/places/{Int(site) + 1}", body)
}

fn Cast.send_route(self, who: Who, route: Route) -> Reply {
  @guests[Int(who)].send_legs(Int(route.home) + 1, route.stops.map(stop => stop.leg_json()))
}

fn Cast.send_nap(self, who: Who, nap: Int?) -> Reply {
  guest = @guests[Int(who)]
  guest.client.put("/guests/{guest.id}/hours", hours_around(nap))
}

fn Cast.book(self, host: Host, who: Who, side: Side, said: Said, minutes: Int) -> Reply {
  @hosts[Int(host)].book(@guests[Int(who)], side.name, said.text(), minutes)
}

fn Cast.move(self, host: Host, entry: Entry, ask: Ask) -> Reply {
  move(@client(:host(host)), entry.id, ask.side.name, ask.said().text())
}

fn Cast.cancel(self, host: Host, entry: Entry) -> Reply { cancel(@client(:host(host)), entry.id) }

fn Cast.tell(self, caller: Caller, entry: Entry, side: Side) -> Reply {
  time = entry.times[Int(side)].map(said => said.text())
  tell(@client(caller), entry.id, side.party(), time)
}

fn Cast.confirm_aired(self, host: Host, entry: Entry) -> Reply {
  confirm_aired(@client(:host(host)), entry.id)
}

fn Cast.expect_answer(self, model: Model, reply: Reply, answer: Answer) {
  match answer {
    :status(status) => { expect reply.status() == status }
    :refused(why) => { expect refusal(reply) == why }
    :retimed(ids) => { expect reply.json_at("changed_bookings") == json.encode(ids) }
    :shown(host, entry) => {
      expect reply.status() == 200 and reply.body == @booking_json(model, :host(host), entry)
    }
  }
}

// Takes one action on the server and on the model, which have to answer alike.
fn Cast.act(self, edit model: Model, action: Action) {
  (reply, answer) = match action {
    :set_rule(site, rule) => (send_rule(site, rule), model.set_rule(site, rule))
    :set_route(who, route) => (@send_route(who, route), model.set_route(who, route))
    :set_nap(who, nap) => (@send_nap(who, nap), model.set_nap(who, nap))
    :book(host, who, ask, length) => (
      @book(host, who, ask.side, ask.said(), length.minutes),
      model.book(host, who, ask.side, ask.said(), length.minutes),
    )
    :move(host, pick, ask) => (@move(host, model.picked(pick), ask), model.move(host, pick, ask))
    :cancel(host, pick) => (@cancel(host, model.picked(pick)), model.cancel(host, pick))
    :tell(caller, pick, side) =>
      (@tell(caller, model.picked(pick), side), model.tell(caller, pick, side))
    :confirm_aired(host, pick) =>
      (@confirm_aired(host, model.picked(pick)), model.confirm_aired(host, pick))
    :pass_time => return wait(30m * model.pass_time())
  }

  @expect_answer(model, reply, answer)
}

fn Entry.clash_json(self) -> Text {
  json.object()
    .int("id", @id)
    .text("title", "A talk with {@who.name}")
    .text("guest_name", @who.name)
    .text("producer_name", @host.name)
    .text("starts_at", instant_text(@start else panic("it can't clash without a start")))
    .int("minutes", @minutes)
    .finish()
}

// This is all of a booking's reply, so a new field has to be added here before a guest is sent it.
fn Cast.booking_json(self, model: Model, caller: Caller, entry: Entry) -> Text {
  start = entry.start.map(tick => json.quote(instant_text(tick)))
  may_start = entry.may_start.map(tick => json.quote(instant_text(tick)))
  members: List<(Str, Text)> = [
    ("id", "{entry.id}"),
    ("title", json.quote("A talk with {entry.who.name}")),
    ("guest_id", "{@guests[Int(entry.who)].id}"),
    ("producer_id", "{@hosts[Int(entry.host)].id}"),
    ("anchor", json.quote(entry.side.name)),
    ("anchor_time", as_json(entry.agreed)),
    ("minutes", "{entry.minutes}"),
    ("status", json.quote(entry.status)),
    ("starts_at", start else "null"),
    ("studio_time", as_json(entry.times[0])),
    ("guest_time", as_json(entry.times[1])),
    ("is_outside_hours", "{entry.is_outside_hours}"),
    ("is_in_transit", "{entry.is_in_transit}"),
    ("may_start_at", may_start else "null"),
    ("has_clash", "{model.has_clash(entry)}"),
    ("clashes_with", "[{model.clashes(caller, entry).map(other => other.clash_json()).join(",")}]"),
    ("must_tell_producer", "{entry.must_tell[0]}"),
    ("must_tell_guest", "{entry.must_tell[1]}"),
  ]
  "\{{members.map(((name, value)) => "\"{name}\":{value}").join(",")}}"
}

fn Cast.compare(self, model: Model, caller: Caller) {
  client = @client(caller)
  seen = model.seen_by(caller)
  for (path, listed) in [
    ("/bookings", seen),
    ("/bookings?disturbed=true", seen.filter(entry => model.is_disturbed(entry))),
  ] {
    expect client.get(path).json_at("items")
      == "[{listed.map(entry => @booking_json(model, caller, entry)).join(",")}]"
  }

  var notices = List<Text>()
  for entry in seen {
    for at, side in Side.all {
      if not entry.must_tell[at] or (side is :studio and caller is :guest(_)) { continue }
      name = if side is :studio { entry.host.name } else { entry.who.name }
      line = "{name}: {as_json(entry.told[at])} to {as_json(entry.times[at])}"
      notices.push(line.replace("\"", ""))
    }
  }

  expect notices_for(client).sorted() == notices.sorted()
}

// Asks for each tick at which a booking has lost its start.
fn Cast.compare_windows(self, model: Model, caller: Caller, disturbed: Bool?) {
  filter = if disturbed is some(wanted) { "&disturbed={wanted}" } else { "" }
  for tick in Set.of(
    model.entries.filter(entry => entry.start is none).map(entry => entry.last_start)
  ) {
    listed = model.seen_by(caller).filter(entry => match disturbed {
      some(true) => model.is_disturbed(entry) and entry.last_start == tick
      some(false) => not model.is_disturbed(entry) and entry.start == tick
      none => entry.start == tick
    })

    path = "/bookings?from={instant_text(tick)}&until={instant_text(tick + 1)}{filter}"
    expect @client(caller).get(path).json_at("items")
      == "[{listed.map(entry => @booking_json(model, caller, entry)).join(",")}]"
  }
}

fn Cast.compare_slots(self, model: Model, who: Who, minutes: Int) {
  query = "from=2027-03-01&to=2027-03-02&minutes={minutes}&step=30"
  reply = @client(:host(:pat)).get("/guests/{@guests[Int(who)].id}/slots?{query}")
  open = ticks(model.now + 1, 3 * ticks_per_day).filter(tick => {
    model.local_at_site(:studio, tick) < 2 * ticks_per_day
      and not model.naps_during(who, tick, minutes)
      and not model.travels_during(who, tick, minutes)
      and not model.is_taken(tick, minutes, 0)
  })

  expect reply.json_at("slots") == "[{open.map(tick => slot_json(model, who, tick)).join(",")}]"
}

fn slot_json(model: Model, who: Who, tick: Int) -> Text {
  json.object()
    .text("starts_at", instant_text(tick))
    .text("studio_time", model.say(who, :studio, tick).text())
    .text("guest_time", model.say(who, :guest, tick).text())
    .finish()
}

// Returns the model after each action.
fn play(actions: [Action]) -> List<Model> {
  var history = List<Model>()
  with_server(() => {
    for name in ["east", "west"] { _ = add_place(rules(name, "+00:00")) }
    cast = Cast {
      hosts: Host.all.map(
        host => add_person(host.name, if host is :ada { "admin" } else { "producer" })
      ),
      guests: Who.all.map(who => add_person(who.name, "guest")),
    }

    var model = Model {}
    for who in Who.all {
      cast.act(edit model, :set_route(who, Route {}))
      cast.act(edit model, :set_nap(who, none))
    }

    // The first is as long as any can be, and ends at 22:00.
    opening: List<(Host, Who, Side, Int, Int)> = [
      (:pat, :gus, :studio, 20, 720),
      (:pat, :gia, :guest, 45, 60),
      (:pam, :gus, :studio, 48, 60),
    ]
    for (host, who, side, local, minutes) in opening {
      reply = cast.book(host, who, side, Said { local }, minutes)
      answer = model.book(host, who, side, Said { local }, minutes)
      cast.expect_answer(model, reply, answer)
    }

    for action in actions {
      cast.act(edit model, action)
      cast.compare(model, :host(:pat))
      cast.compare(model, :guest(:gia))
      cast.compare_windows(model, :host(:pat), disturbed: true)
      history.push(model)
    }

    cast.compare(model, :guest(:gus))
    cast.compare_windows(model, :guest(:gus), disturbed: true)
    cast.compare_windows(model, :host(:pat), disturbed: false)
    cast.compare_windows(model, :host(:pat), disturbed: none)
    for entry in model.entries {
      expect admin().get("/bookings/{entry.id}").body
        == cast.booking_json(model, :host(:ada), entry)
    }

    cast.compare_slots(model, :gia, 60)
    cast.compare_slots(model, :gus, 151)
  })

  history
}

test "the server agrees with a plain model" (actions: Actions) {
  set_time_limit(10m)
  _ = play(actions)
}

test "the server agrees with the model when a guest may see only some of a booking's clashes" {
  model = play([
    :book(:ada, :gia, Ask { side: :studio, local: 47 }, :half_hour),
    :set_rule(:east, Rule { first: -2 }),
  ])[1]
  expect model.clashes(:host(:pat), model.entries[1]).map(other => other.id) == [4, 3]
  expect model.clashes(:guest(:gia), model.entries[1]).map(other => other.id) == [4]
}

// ## Long histories
// Generated ones are short, so few of them get as far as changing the clocks under a full schedule.

fn one_of<T: Copy>(edit rng: Rng, choices: [T]) -> T { choices[rng.below(choices.size)] }
fn any_tick(edit rng: Rng) -> Tick { rng.between(42, 54) }
fn any_shift(edit rng: Rng) -> Shift { rng.between(-4, 4) }

fn any_ask(edit rng: Rng) -> Ask {
  offset = if rng.chance(0.25) { some(any_shift(edit rng)) } else { none }
  Ask { side: one_of(edit rng, Side.all), local: any_tick(edit rng), offset }
}

// The latest comes first, so the server has to put them in order.
fn any_dated_stops(edit rng: Rng) -> List<Stop> {
  var stops = List<Stop>()
  for day in 0..3 {
    if rng.chance(0.5) {
      stops.push(Stop { site: one_of(edit rng, Site.all), way: :on_day(day) })
    }
  }

  stops.reversed()
}

fn any_action(edit rng: Rng) -> Action {
  (host, who, pick) = (one_of(edit rng, Host.all), one_of(edit rng, Who.all), rng.between(0, 5))
  site = one_of(edit rng, Site.all)
  match rng.below(20) {
    0..=3 => {
      count = rng.between(0, 3)
      resets =
        List.filled_by(count, _ => Reset { at: any_tick(edit rng), shift: any_shift(edit rng) })
      :set_rule(site, Rule { first: any_shift(edit rng), resets })
    }
    4..=5 => :set_route(who, Route { home: site, stops: any_dated_stops(edit rng) })
    6 => :set_nap(who, any_tick(edit rng))
    7..=10 => :book(host, who, any_ask(edit rng), one_of(edit rng, Length.all))
    11..=13 => :move(host, pick, any_ask(edit rng))
    14..=15 => :tell(:host(host), pick, one_of(edit rng, Side.all))
    16..=17 => :tell(:guest(who), pick, one_of(edit rng, Side.all))
    18 => :cancel(host, pick)
    else => :pass_time
  }
}

test "the server agrees with the model on long histories, which disturb bookings in every way" {
  set_time_limit(10m)
  var met = Set<Text>()
  for seed in 1..=10 {
    var rng = random.new(seed)
    for model in play(List.filled_by(60, _ => any_action(edit rng))) {
      for entry in model.entries {
        met.add(entry.status)
        if entry.is_outside_hours { met.add("outside hours") }
        if model.has_clash(entry) { met.add("a clash of {entry.minutes}") }
      }
    }
  }

  for status in ["scheduled", "skipped_time", "repeated_time", "time_passed", "canceled"] {
    expect met.has(status)
  }

  expect met.has("outside hours")
  for length in Length.all { expect met.has("a clash of {length.minutes}") }
}

// These favor what can begin or end a doubt.
fn any_late_action(edit rng: Rng) -> Action {
  (site, pick) = (one_of(edit rng, Site.all), rng.between(1, 3))
  match rng.below(20) {
    0..=1 => :pass_time
    2..=7 => :set_rule(site, Rule { first: any_shift(edit rng) })
    8..=9 => :set_route(:gia, Route { home: site })
    10..=11 =>
      :move(:ada, pick, Ask { side: one_of(edit rng, Side.all), local: any_tick(edit rng) })
    12 => :cancel(:ada, pick)
    13..=14 => :confirm_aired(one_of(edit rng, Host.all), pick)
    else => any_action(edit rng)
  }
}

test "the server agrees with the model when changes are entered late" {
  set_time_limit(10m)
  var met = Set<Text>()
  for seed in 1..=20 {
    var rng = random.new(seed)

    // At midnight three bookings have only just begun, and then their clocks are set back.
    var actions: List<Action> = [:book(:pam, :gia, Ask { side: :guest, local: 47 }, :half_hour)]
    actions.grow_by(7, :pass_time)
    for site in [Site.studio, Site.east] {
      actions.push(:set_rule(site, Rule { first: rng.between(-4, -1) }))
    }

    actions += List.filled_by(10, _ => any_late_action(edit rng))
    history = play(actions)
    for i in 1..history.size {
      for at, before in history[i - 1].entries {
        after = history[i].entries[at]
        if before.may_start == after.may_start { continue }
        met.add(match actions[i] {
          :set_rule(_, _) if before.may_start is none => "set by a rule"
          :set_rule(_, _) if after.may_start is none => "cleared by a rule"
          :set_rule(_, _) => "altered by a rule"
          :set_route(_, _) => "changed by a trip"
          :move(_, _, _) => "moved"
          :cancel(_, _) => "canceled"
          :confirm_aired(_, _) => "aired"
          :pass_time => "passed"
          else => panic("nothing else changes a doubt")
        })
      }
    }
  }

  expect met.keys().sorted() == [
    "aired",
    "altered by a rule",
    "canceled",
    "changed by a trip",
    "cleared by a rule",
    "moved",
    "passed",
    "set by a rule",
  ]
}

fn any_flight(edit rng: Rng, earliest: Int) -> Stop {
  departs = earliest + rng.between(0, 3)
  offsets = List.filled_by(2, _ => if rng.chance(0.1) { some(any_shift(edit rng)) } else { none })
  flight = Flight {
    departs,
    arrives: departs + rng.between(0, 3),
    offsets: [offsets[0], offsets[1]],
    before: rng.between(0, 2),
    after: rng.between(0, 2),
  }

  Stop { site: one_of(edit rng, Site.all), way: :by_air(flight) }
}

// These favor journeys, and the changes of rules that move them.
fn any_travel_action(edit rng: Rng) -> Action {
  site = one_of(edit rng, Site.all)
  match rng.below(10) {
    0..=2 => {
      var stops: List<Stop> = [any_flight(edit rng, 42)]
      if rng.chance(0.3) {
        stops.push(Stop { site: one_of(edit rng, Site.all), way: :on_day(1) })
      }

      if rng.chance(0.5) { stops.push(any_flight(edit rng, 48)) }
      :set_route(one_of(edit rng, Who.all), Route { home: site, stops })
    }
    3..=4 => {
      reset = Reset { at: any_tick(edit rng), shift: any_shift(edit rng) }
      :set_rule(site, Rule { first: rng.between(-1, 1), resets: [reset] })
    }
    else => any_action(edit rng)
  }
}

// Says what changes of the rules have done to a route.
fn Model.oddities(self, route: Route) -> List<Text> {
  var found = List<Text>()
  for i, stop in route.stops {
    (departure, arrival) = @passage(route, i)
    if i > 0 and arrival < @passage(route, i - 1).1 { found.push("out of order") }
    :by_air(flight) = stop.way else continue
    if departure < @readings(route.site_before(i), flight.departure())[0] { found.push("backward") }
    for (name, site, local) in [
      ("departure", route.site_before(i), flight.departs),
      ("arrival", stop.site, flight.arrives),
    ] {
      count = @showing_at_site(site, local).size
      if count != 1 {
        found.push("{name} {if count == 0 { "skipped" } else { "repeated" }}")
      }
    }
  }

  found
}

test "the server agrees with the model on journeys, whatever changes of the rules do to them" {
  set_time_limit(10m)
  var met = Set<Text>()
  for seed in 1..=12 {
    var rng = random.new(seed)
    for model in play(List.filled_by(60, _ => any_travel_action(edit rng))) {
      for route in model.routes { met.extend(model.oddities(route)) }
      for entry in model.entries {
        if entry.start is some(tick) and entry.is_in_transit {
          met.add(if model.is_under_way(entry.who, tick) { "in the air" } else { "in transit" })
        }
      }
    }
  }

  expect met.keys().sorted() == [
    "arrival repeated",
    "arrival skipped",
    "backward",
    "departure repeated",
    "departure skipped",
    "in the air",
    "in transit",
    "out of order",
  ]
}
