// Plays a history on the server and on the model in model.tests, and compares all that they show.
import json
import server/scenarios { Reply, TestClient, wait }
import ./model {
  Answer, Ask, Caller, Entry, Host, Length, Model, Pick, Route, Rule, Said, Side, Site, Stop, Tick,
  Who, ticks, ticks_per_day,
}
import ./station {
  Person, add_person, add_place, admin, cancel, confirm_aired, dated, journey, move, notices_for,
  refusal, rules, tell, with_server,
}

pub type Action =
  | set_rule(Site, Rule)
  | set_route(Who, Route)
  | set_nap(Who, Tick?)
  | book(Host, Who, Ask, Length)
  | move(Host, Pick, Ask)
  | tell(Caller, Pick, Side)
  | cancel(Host, Pick)
  | confirm_aired(Host, Pick)
  | pass_time

data Cast { hosts: List<Person>, guests: List<Person> }

fn Cast.client(self, caller: Caller) -> TestClient {
  match caller {
    :host(host) => @hosts[Int(host)].client
    :guest(who) => @guests[Int(who)].client
  }
}

// ## The model's values, as the API writes them

fn hours_text(count: Int) -> Text { "{(count / 2).zero_pad(2)}:{(count % 2 * 30).zero_pad(2)}" }

fn shift_text(shift: Int) -> Text {
  "{if shift < 0 { "-" } else { "+" }}{hours_text(shift.abs())}"
}

fn date_text(day: Int) -> Text { "2027-03-0{1 + day}" }

fn tick_text(tick: Int) -> Text {
  "{date_text(tick / ticks_per_day)}T{hours_text(tick % ticks_per_day)}"
}

fn instant_text(tick: Int) -> Text { "{tick_text(tick)}:00Z" }

fn Said.text(self) -> Text {
  tick_text(@local) + if @offset is some(shift) { shift_text(shift) } else { "" }
}

fn Stop.leg_json(self) -> Text {
  place_id = Int(@site) + 1
  match @way {
    :on_day(day) => dated(date_text(day), place_id)
    :by_air(flight) => {
      airports = (30 * flight.before, 30 * flight.after)
      journey(flight.departure().text(), flight.arrival().text(), place_id, airports)
    }
  }
}

fn Side.party(self) -> Str {
  if self is :studio { "producer" } else { "guest" }
}

fn as_json(said: Said?) -> Text {
  if said is some(time) { json.quote(time.text()) } else { "null" }
}

fn hours_around(nap: Int?) -> Text {
  var windows = List<Text>()
  for day, name in ["monday", "tuesday", "wednesday"] {
    parts: List<(Int, Int)> = if nap is some(tick) and tick / ticks_per_day == day {
      [(0, tick % ticks_per_day), (tick % ticks_per_day + 1, ticks_per_day)]
    } else {
      [(0, ticks_per_day)]
    }

    for (from, until) in parts.filter(((from, until)) => from < until) {
      window = json.object().text("day", name).text("from", hours_text(from))
      windows.push(window.text("until", hours_text(until)).finish())
    }
  }

  "\{\"hours\":[{windows.join(",")}]}"
}

// ## Requests

fn send_rule(site: Site, rule: Rule) -> Reply {
  changes = rule.resets.map(reset => (instant_text(reset.at), shift_text(reset.shift)))
  body = rules(site.name, shift_text(rule.first), changes.map(((at, to)) => (at[..], to[..])))
  admin().put("/places/{Int(site) + 1}", body)
}

fn Cast.send_route(self, who: Who, route: Route) -> Reply {
  @guests[Int(who)].send_legs(Int(route.home) + 1, route.stops.map(stop => stop.leg_json()))
}

fn Cast.send_nap(self, who: Who, nap: Int?) -> Reply {
  guest = @guests[Int(who)]
  guest.client.put("/guests/{guest.id}/hours", hours_around(nap))
}

fn Cast.book(self, host: Host, who: Who, side: Side, said: Said, minutes: Int) -> Reply {
  @hosts[Int(host)].book(@guests[Int(who)], side.name, said.text(), minutes)
}

fn Cast.move(self, host: Host, entry: Entry, ask: Ask) -> Reply {
  move(@client(:host(host)), entry.id, ask.side.name, ask.said().text())
}

fn Cast.cancel(self, host: Host, entry: Entry) -> Reply { cancel(@client(:host(host)), entry.id) }

fn Cast.tell(self, caller: Caller, entry: Entry, side: Side) -> Reply {
  time = entry.times[Int(side)].map(said => said.text())
  tell(@client(caller), entry.id, side.party(), time)
}

fn Cast.confirm_aired(self, host: Host, entry: Entry) -> Reply {
  confirm_aired(@client(:host(host)), entry.id)
}

fn Cast.expect_answer(self, model: Model, reply: Reply, answer: Answer) {
  match answer {
    :status(status) => { expect reply.status() == status }
    :refused(why) => { expect refusal(reply) == why }
    :retimed(ids) => { expect reply.json_at("changed_bookings") == json.encode(ids) }
    :shown(host, entry) => {
      expect reply.status() == 200 and reply.body == @booking_json(model, :host(host), entry)
    }
  }
}

// Takes one action on the server and on the model, which have to answer alike.
fn Cast.act(self, edit model: Model, action: Action) {
  (reply, answer) = match action {
    :set_rule(site, rule) => (send_rule(site, rule), model.set_rule(site, rule))
    :set_route(who, route) => (@send_route(who, route), model.set_route(who, route))
    :set_nap(who, nap) => (@send_nap(who, nap), model.set_nap(who, nap))
    :book(host, who, ask, length) => (
      @book(host, who, ask.side, ask.said(), length.minutes),
      model.book(host, who, ask.side, ask.said(), length.minutes),
    )
    :move(host, pick, ask) => (@move(host, model.picked(pick), ask), model.move(host, pick, ask))
    :cancel(host, pick) => (@cancel(host, model.picked(pick)), model.cancel(host, pick))
    :tell(caller, pick, side) =>
      (@tell(caller, model.picked(pick), side), model.tell(caller, pick, side))
    :confirm_aired(host, pick) =>
      (@confirm_aired(host, model.picked(pick)), model.confirm_aired(host, pick))
    :pass_time => return wait(30m * model.pass_time())
  }

  @expect_answer(model, reply, answer)
}

// ## Comparing what they show

fn Entry.clash_json(self) -> Text {
  json.object()
    .int("id", @id)
    .text("title", "A talk with {@who.name}")
    .text("guest_name", @who.name)
    .text("producer_name", @host.name)
    .text("starts_at", instant_text(@start else panic("it can't clash without a start")))
    .int("minutes", @minutes)
    .finish()
}

// This is all of a booking's reply, so a new field has to be added here before a guest is sent it.
fn Cast.booking_json(self, model: Model, caller: Caller, entry: Entry) -> Text {
  start = entry.start.map(tick => json.quote(instant_text(tick)))
  may_start = entry.may_start.map(tick => json.quote(instant_text(tick)))
  members: List<(Str, Text)> = [
    ("id", "{entry.id}"),
    ("title", json.quote("A talk with {entry.who.name}")),
    ("guest_id", "{@guests[Int(entry.who)].id}"),
    ("producer_id", "{@hosts[Int(entry.host)].id}"),
    ("anchor", json.quote(entry.side.name)),
    ("anchor_time", as_json(entry.agreed)),
    ("minutes", "{entry.minutes}"),
    ("status", json.quote(entry.status)),
    ("starts_at", start else "null"),
    ("studio_time", as_json(entry.times[0])),
    ("guest_time", as_json(entry.times[1])),
    ("is_outside_hours", "{entry.is_outside_hours}"),
    ("is_in_transit", "{entry.is_in_transit}"),
    ("may_start_at", may_start else "null"),
    ("has_clash", "{model.has_clash(entry)}"),
    ("clashes_with", "[{model.clashes(caller, entry).map(other => other.clash_json()).join(",")}]"),
    ("must_tell_producer", "{entry.must_tell[0]}"),
    ("must_tell_guest", "{entry.must_tell[1]}"),
  ]
  "\{{members.map(((name, value)) => "\"{name}\":{value}").join(",")}}"
}

fn Cast.compare(self, model: Model, caller: Caller) {
  client = @client(caller)
  seen = model.seen_by(caller)
  for (path, listed) in [
    ("/bookings", seen),
    ("/bookings?disturbed=true", seen.filter(entry => model.is_disturbed(entry))),
  ] {
    expect client.get(path).json_at("items")
      == "[{listed.map(entry => @booking_json(model, caller, entry)).join(",")}]"
  }

  var notices = List<Text>()
  for entry in seen {
    for at, side in Side.all {
      if not entry.must_tell[at] or (side is :studio and caller is :guest(_)) { continue }
      name = if side is :studio { entry.host.name } else { entry.who.name }
      line = "{name}: {as_json(entry.told[at])} to {as_json(entry.times[at])}"
      notices.push(line.replace("\"", ""))
    }
  }

  expect notices_for(client).sorted() == notices.sorted()
}

// Asks for each tick at which a booking has lost its start.
fn Cast.compare_windows(self, model: Model, caller: Caller, disturbed: Bool?) {
  filter = if disturbed is some(wanted) { "&disturbed={wanted}" } else { "" }
  for tick in Set.of(
    model.entries.filter(entry => entry.start is none).map(entry => entry.last_start)
  ) {
    listed = model.seen_by(caller).filter(entry => match disturbed {
      some(true) => model.is_disturbed(entry) and entry.last_start == tick
      some(false) => not model.is_disturbed(entry) and entry.start == tick
      none => entry.start == tick
    })

    path = "/bookings?from={instant_text(tick)}&until={instant_text(tick + 1)}{filter}"
    expect @client(caller).get(path).json_at("items")
      == "[{listed.map(entry => @booking_json(model, caller, entry)).join(",")}]"
  }
}

fn Cast.compare_slots(self, model: Model, who: Who, minutes: Int) {
  query = "from=2027-03-01&to=2027-03-02&minutes={minutes}&step=30"
  reply = @client(:host(:pat)).get("/guests/{@guests[Int(who)].id}/slots?{query}")
  open = ticks(model.now + 1, 3 * ticks_per_day).filter(tick => {
    model.local_at_site(:studio, tick) < 2 * ticks_per_day
      and not model.naps_during(who, tick, minutes)
      and not model.travels_during(who, tick, minutes)
      and not model.is_taken(tick, minutes, 0)
  })

  expect reply.json_at("slots") == "[{open.map(tick => slot_json(model, who, tick)).join(",")}]"
}

fn slot_json(model: Model, who: Who, tick: Int) -> Text {
  json.object()
    .text("starts_at", instant_text(tick))
    .text("studio_time", model.say(who, :studio, tick).text())
    .text("guest_time", model.say(who, :guest, tick).text())
    .finish()
}

// Returns the model after each action.
pub fn play(actions: [Action]) -> List<Model> {
  var history = List<Model>()
  with_server(() => {
    for name in ["east", "west"] { _ = add_place(rules(name, "+00:00")) }
    cast = Cast {
      hosts: Host.all.map(
        host => add_person(host.name, if host is :ada { "admin" } else { "producer" })
      ),
      guests: Who.all.map(who => add_person(who.name, "guest")),
    }

    var model = Model {}
    for who in Who.all {
      cast.act(edit model, :set_route(who, Route {}))
      cast.act(edit model, :set_nap(who, none))
    }

    // The first is as long as any can be, and ends at 22:00.
    opening: List<(Host, Who, Side, Int, Int)> = [
      (:pat, :gus, :studio, 20, 720),
      (:pat, :gia, :guest, 45, 60),
      (:pam, :gus, :studio, 48, 60),
    ]
    for (host, who, side, local, minutes) in opening {
      reply = cast.book(host, who, side, Said { local }, minutes)
      answer = model.book(host, who, side, Said { local }, minutes)
      cast.expect_answer(model, reply, answer)
    }

    for action in actions {
      cast.act(edit model, action)
      cast.compare(model, :host(:pat))
      cast.compare(model, :guest(:gia))
      cast.compare_windows(model, :host(:pat), disturbed: true)
      history.push(model)
    }

    cast.compare(model, :guest(:gus))
    cast.compare_windows(model, :guest(:gus), disturbed: true)
    cast.compare_windows(model, :host(:pat), disturbed: false)
    cast.compare_windows(model, :host(:pat), disturbed: none)
    for entry in model.entries {
      expect admin().get("/bookings/{entry.id}").body
        == cast.booking_json(model, :host(:ada), entry)
    }

    cast.compare_slots(model, :gia, 60)
    cast.compare_slots(model, :gus, 151)
  })

  history
}
