// Runs generated histories on the server and on a plain model, which shares no code with it. The
// model counts whole hours from 2027-03-01T00:00, and everything happens around that day's end, so
// that bookings, clock changes and travels keep running into each other.
import json
import keys { KeyChecks }
import server/scenarios { wait }
import ./station {
  Person, add_person, add_place, admin, move, notices_for, rules, test_keys, with_server,
}

with scenarios
with Keys, KeyChecks = test_keys()

type Hour = Int where 21 <= it <= 27
type Shift = Int where -2 <= it <= 2
type Site = studio | abroad
type Who = gia | gus
type Side = studio | guest
type Pick = Int where 0 <= it <= 5

data Rule { before: Shift = 0, at: Hour = 24, after: Shift = 0 }
data Habits { home: Site = :abroad, on_march_2: Site? = none, sleeps_at_23: Bool = false }
data Said { local: Int, offset: Int? }
data Ask { side: Side, local: Hour, offset: Shift? }

type Action =
  | set_rule(Site, Rule)
  | set_habits(Who, Habits)
  | book(Who, Ask)
  | move(Pick, Ask)
  | tell(Pick, Side)
  | cancel(Pick)
  | pass_time

type Actions = List<Action> where it.size <= 12

// Each lasts an hour. `told` is indexed by Side.
data Entry {
  id: Int,
  who: Who,
  side: Side,
  agreed: Said,
  start: Int?,
  told: List<Said?>,
  is_canceled: Bool = false,
}

data Model {
  now: Int = 9,
  rules: List<Rule> = [Rule {}, Rule {}],
  habits: List<Habits> = [Habits {}, Habits {}],
  entries: List<Entry> = [],
}

fn Model.local_at_site(self, site: Site, hour: Int) -> Int {
  rule = @rules[Int(site)]
  hour + if hour < rule.at { rule.before } else { rule.after }
}

fn Model.local(self, who: Who, side: Side, hour: Int) -> Int {
  if side is :studio { return @local_at_site(:studio, hour) }
  habits = @habits[Int(who)]
  if habits.on_march_2 is some(site) {
    for earlier in 0..=hour {
      if @local_at_site(site, earlier) >= 24 { return @local_at_site(site, hour) }
    }
  }

  @local_at_site(habits.home, hour)
}

fn Model.showing(self, who: Who, side: Side, local: Int) -> List<Int> {
  List.filled_by(48, hour => hour).filter(hour => @local(who, side, hour) == local)
}

fn Model.meaning(self, who: Who, side: Side, said: Said) -> Int? {
  hours = @showing(who, side, said.local)
  if hours.size == 1 {
    hours[0]
  } else {
    hours.first_where(hour => said.offset == said.local - hour)
  }
}

fn Model.say(self, who: Who, side: Side, start: Int?) -> Said? {
  hour = try start
  local = @local(who, side, hour)
  Said { local, offset: if @showing(who, side, local).size > 1 { local - hour } else { none } }
}

fn Model.is_asleep(self, who: Who, hour: Int) -> Bool {
  @habits[Int(who)].sleeps_at_23 and @local(who, :guest, hour) % 24 == 23
}

fn Model.is_open(self, who: Who, hour: Int, except_id: Int = 0) -> Bool {
  hour > @now
    and not @is_asleep(who, hour)
    and not @entries.any(entry => entry.id != except_id and entry.start == hour)
}

fn Model.grant(self, who: Who, ask: Ask, except_id: Int = 0) -> Int? {
  hour = try @meaning(who, ask.side, Said { local: ask.local, offset: ask.offset })
  if ask.offset is some(offset) and offset != ask.local - hour { return none }
  if @is_open(who, hour, except_id) { hour } else { none }
}

fn Model.has_begun(self, entry: Entry) -> Bool { entry.start is some(hour) and hour <= @now }

fn Model.retime(edit self) {
  for i in 0..@entries.size {
    entry = copy @entries[i]
    if entry.is_canceled or @has_begun(entry) { continue }
    start = @meaning(entry.who, entry.side, entry.agreed)
    @entries[i].start = if start is some(hour) and hour > @now { hour } else { none }
  }
}

fn Model.must_tell(self, entry: Entry, side: Side) -> Bool {
  said = entry.told[Int(side)] else return entry.start is not none
  entry.start is none or @meaning(entry.who, side, said) != entry.start
}

// ## The server's side

fn hour_text(hour: Int) -> Text { "2027-03-0{1 + hour / 24}T{(hour % 24).zero_pad(2)}:00" }
fn shift_text(shift: Int) -> Text { "{if shift < 0 { "-" } else { "+" }}0{shift.abs()}:00" }

fn Said.text(self) -> Text {
  hour_text(@local) + if @offset is some(shift) { shift_text(shift) } else { "" }
}

fn Ask.text(self) -> Text { Said { local: @local, offset: @offset }.text() }

fn as_json(said: Said?) -> Text {
  if said is some(time) { json.quote(time.text()) } else { "null" }
}

fn Model.act(edit self, action: Action, pat: Person, guests: [Person]) {
  match action {
    :set_rule(site, rule) => {
      changes = [("{hour_text(rule.at)}:00Z", shift_text(rule.after))]
      body = rules(site.name, shift_text(rule.before), changes.map(((at, to)) => (at[..], to[..])))
      expect admin().put("/places/{Int(site) + 1}", body).status() == 200
      @rules[Int(site)] = rule
      @retime()
    }
    :set_habits(who, habits) => {
      var legs = List<(Str, Int)>()
      if habits.on_march_2 is some(site) { legs.push(("2027-03-02", Int(site) + 1)) }
      guest = guests[Int(who)]
      expect guest.travel(Int(habits.home) + 1, legs).status() == 200
      expect guest.set_hours("00:00", if habits.sleeps_at_23 { "23:00" } else { "24:00" }).status()
        == 200
      @habits[Int(who)] = habits
      @retime()
    }
    :book(who, ask) => {
      reply = pat.book(guests[Int(who)], ask.side.name, ask.text(), 60)
      start = @grant(who, ask)
      expect if start is none { reply.status() is 409 | 422 } else { reply.status() == 201 }
      agreed = @say(who, ask.side, start) else return
      told = [@say(who, :studio, start), @say(who, :guest, start)]
      @entries.push(Entry { id: reply.int_at("id"), who, side: ask.side, agreed, start, told })
    }
    :move(pick, ask) => {
      at = pick % @entries.size
      entry = copy @entries[at]
      reply = move(pat.client, entry.id, ask.side.name, ask.text())
      start = @grant(entry.who, ask, entry.id)
      expect if start is none { reply.status() is 409 | 422 } else { reply.status() == 200 }
      agreed = @say(entry.who, ask.side, start) else return
      told = [@say(entry.who, :studio, start), entry.told[1]]
      @entries[at] = Entry { id: entry.id, who: entry.who, side: ask.side, agreed, start, told }
    }
    :tell(pick, side) => {
      at = pick % @entries.size
      entry = copy @entries[at]
      if @has_begun(entry) { return }
      said = @say(entry.who, side, entry.start)
      party = if side is :studio { "producer" } else { "guest" }
      body = "\{\"party\":\"{party}\",\"time\":{as_json(said)}}"
      expect pat.client.post("/bookings/{entry.id}/told", body).status() == 204
      @entries[at].told[Int(side)] = said
    }
    :cancel(pick) => {
      edit entry = @entries[pick % @entries.size]
      expect pat.client.post("/bookings/{entry.id}/cancel", "").status() == 200
      entry.is_canceled = true
      entry.start = none
      entry.told[0] = none
    }
    :pass_time => {
      hours = if @now == 9 { 12 } else { 1 }
      wait(1h * hours)
      @now += hours
    }
  }
}

// The model doesn't remember the clocks under which an interview began, so of those it only checks
// that they stay where they were.
fn Model.compare(self, pat: Person) {
  notices = notices_for(pat.client)
  for entry in @entries {
    shown = pat.client.get("/bookings/{entry.id}")
    expect shown.text_at("anchor_time") == entry.agreed.text()
    expect shown.json_at("starts_at")
      == if entry.start is some(hour) { json.quote("{hour_text(hour)}:00Z") } else { "null" }
    expect shown.json_at("has_clash")
      == "{entry.start is not none and @entries.count(other => other.start == entry.start) > 1}"
    if @has_begun(entry) { continue }

    expect shown.json_at("is_outside_hours")
      == "{entry.start is some(hour) and @is_asleep(entry.who, hour)}"
    for (side, party, name) in [
      (Side.studio, "producer", "pat"),
      (Side.guest, "guest", entry.who.name),
    ] {
      now_at = as_json(@say(entry.who, side, entry.start))
      expect shown.json_at("{side.name}_time") == now_at
      expect shown.json_at("must_tell_{party}") == "{@must_tell(entry, side)}"
      if @must_tell(entry, side) {
        expect notices.has("{name}: {as_json(entry.told[Int(side)])} to {now_at}".replace("\"", ""))
      }
    }
  }

  if not @entries.any(entry => @has_begun(entry)) {
    expect notices.size == @entries.sum(entry => Side.all.count(side => @must_tell(entry, side)))
  }
}

fn Model.compare_slots(self, pat: Person, gia: Person) {
  reply = pat.client.get("/guests/{gia.id}/slots?from=2027-03-01&to=2027-03-02&minutes=60&step=60")
  open = List
    .filled_by(60, hour => hour)
    .filter(hour => { @local_at_site(:studio, hour) < 48 and @is_open(:gia, hour) })
  expect List.filled_by(reply.int_at("slots.size"), i => reply.text_at("slots.{i}.starts_at"))
    == open.map(hour => "{hour_text(hour)}:00Z")
}

test "the server agrees with a plain model" (actions: Actions) {
  set_time_limit(10m)
  with_server(() => {
    _ = add_place(rules("abroad", "+00:00"))
    pat = add_person("pat", "producer")
    guests = Who.all.map(who => add_person(who.name, "guest"))

    var model = Model {}
    opening: List<Action> = [
      :set_habits(:gia, Habits {}),
      :set_habits(:gus, Habits {}),
      :book(:gia, Ask { side: :guest, local: 23, offset: none }),
      :book(:gus, Ask { side: :studio, local: 24, offset: none }),
    ]
    for action in opening { model.act(action, pat, guests) }
    for action in actions {
      model.act(action, pat, guests)
      model.compare(pat)
    }

    model.compare_slots(pat, guests[0])
  })
}
