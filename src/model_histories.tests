// The histories on which the server has to agree with the model in model.tests.
import keys { KeyChecks }
import random { Rng }
import server/scenarios
import ./model { Ask, Flight, Host, Length, Reset, Route, Rule, Shift, Side, Site, Stop, Tick, Who }
import ./model_driver { Action, play }
import ./station { test_keys }

with scenarios
with Keys, KeyChecks = test_keys()

type Actions = List<Action> where it.size <= 12

test "the server agrees with a plain model" (actions: Actions) {
  set_time_limit(10m)
  _ = play(actions)
}

test "the server agrees with the model when a guest may see only some of a booking's clashes" {
  model = play([
    :book(:ada, :gia, Ask { side: :studio, local: 47 }, :half_hour),
    :set_rule(:east, Rule { first: -2 }),
  ])[1]
  expect model.clashes(:host(:pat), model.entries[1]).map(other => other.id) == [4, 3]
  expect model.clashes(:guest(:gia), model.entries[1]).map(other => other.id) == [4]
}

// ## Long histories
// Generated ones are short, so few of them get as far as changing the clocks under a full schedule.

fn one_of<T: Copy>(edit rng: Rng, choices: [T]) -> T { choices[rng.below(choices.size)] }
fn any_tick(edit rng: Rng) -> Tick { rng.between(42, 54) }
fn any_shift(edit rng: Rng) -> Shift { rng.between(-4, 4) }

fn any_ask(edit rng: Rng) -> Ask {
  offset = if rng.chance(0.25) { some(any_shift(edit rng)) } else { none }
  Ask { side: one_of(edit rng, Side.all), local: any_tick(edit rng), offset }
}

// The latest comes first, so the server has to put them in order.
fn any_dated_stops(edit rng: Rng) -> List<Stop> {
  var stops = List<Stop>()
  for day in 0..3 {
    if rng.chance(0.5) {
      stops.push(Stop { site: one_of(edit rng, Site.all), way: :on_day(day) })
    }
  }

  stops.reversed()
}

fn any_action(edit rng: Rng) -> Action {
  (host, who, pick) = (one_of(edit rng, Host.all), one_of(edit rng, Who.all), rng.between(0, 5))
  site = one_of(edit rng, Site.all)
  match rng.below(20) {
    0..=3 => {
      count = rng.between(0, 3)
      resets =
        List.filled_by(count, _ => Reset { at: any_tick(edit rng), shift: any_shift(edit rng) })
      :set_rule(site, Rule { first: any_shift(edit rng), resets })
    }
    4..=5 => :set_route(who, Route { home: site, stops: any_dated_stops(edit rng) })
    6 => :set_nap(who, any_tick(edit rng))
    7..=10 => :book(host, who, any_ask(edit rng), one_of(edit rng, Length.all))
    11..=13 => :move(host, pick, any_ask(edit rng))
    14..=15 => :tell(:host(host), pick, one_of(edit rng, Side.all))
    16..=17 => :tell(:guest(who), pick, one_of(edit rng, Side.all))
    18 => :cancel(host, pick)
    else => :pass_time
  }
}

test "the server agrees with the model on long histories, which disturb bookings in every way" {
  set_time_limit(10m)
  var met = Set<Text>()
  for seed in 1..=10 {
    var rng = random.new(seed)
    for model in play(List.filled_by(60, _ => any_action(edit rng))) {
      for entry in model.entries {
        met.add(entry.status)
        if entry.is_outside_hours { met.add("outside hours") }
        if model.has_clash(entry) { met.add("a clash of {entry.minutes}") }
      }
    }
  }

  for status in ["scheduled", "skipped_time", "repeated_time", "time_passed", "canceled"] {
    expect met.has(status)
  }

  expect met.has("outside hours")
  for length in Length.all { expect met.has("a clash of {length.minutes}") }
}

// These favor what can begin or end a doubt.
fn any_late_action(edit rng: Rng) -> Action {
  (site, pick) = (one_of(edit rng, Site.all), rng.between(1, 3))
  match rng.below(20) {
    0..=1 => :pass_time
    2..=7 => :set_rule(site, Rule { first: any_shift(edit rng) })
    8..=9 => :set_route(:gia, Route { home: site })
    10..=11 =>
      :move(:ada, pick, Ask { side: one_of(edit rng, Side.all), local: any_tick(edit rng) })
    12 => :cancel(:ada, pick)
    13..=14 => :confirm_aired(one_of(edit rng, Host.all), pick)
    else => any_action(edit rng)
  }
}

test "the server agrees with the model when changes are entered late" {
  set_time_limit(10m)
  var met = Set<Text>()
  for seed in 1..=20 {
    var rng = random.new(seed)

    // At midnight three bookings have only just begun, and then their clocks are set back.
    var actions: List<Action> = [:book(:pam, :gia, Ask { side: :guest, local: 47 }, :half_hour)]
    actions.grow_by(7, :pass_time)
    for site in [Site.studio, Site.east] {
      actions.push(:set_rule(site, Rule { first: rng.between(-4, -1) }))
    }

    actions += List.filled_by(10, _ => any_late_action(edit rng))
    history = play(actions)
    for i in 1..history.size {
      for at, before in history[i - 1].entries {
        after = history[i].entries[at]
        if before.may_start == after.may_start { continue }
        met.add(match actions[i] {
          :set_rule(_, _) if before.may_start is none => "set by a rule"
          :set_rule(_, _) if after.may_start is none => "cleared by a rule"
          :set_rule(_, _) => "altered by a rule"
          :set_route(_, _) => "changed by a trip"
          :move(_, _, _) => "moved"
          :cancel(_, _) => "canceled"
          :confirm_aired(_, _) => "aired"
          :pass_time => "passed"
          else => panic("nothing else changes a doubt")
        })
      }
    }
  }

  expect met.keys().sorted() == [
    "aired",
    "altered by a rule",
    "canceled",
    "changed by a trip",
    "cleared by a rule",
    "moved",
    "passed",
    "set by a rule",
  ]
}

fn any_flight(edit rng: Rng, earliest: Int) -> Stop {
  departs = earliest + rng.between(0, 3)
  offsets = List.filled_by(2, _ => if rng.chance(0.1) { some(any_shift(edit rng)) } else { none })
  flight = Flight {
    departs,
    arrives: departs + rng.between(0, 3),
    offsets: [offsets[0], offsets[1]],
    before: rng.between(0, 2),
    after: rng.between(0, 2),
  }

  Stop { site: one_of(edit rng, Site.all), way: :by_air(flight) }
}

// These favor journeys, and the changes of rules that move them.
fn any_travel_action(edit rng: Rng) -> Action {
  site = one_of(edit rng, Site.all)
  match rng.below(10) {
    0..=2 => {
      var stops: List<Stop> = [any_flight(edit rng, 42)]
      if rng.chance(0.3) {
        stops.push(Stop { site: one_of(edit rng, Site.all), way: :on_day(1) })
      }

      if rng.chance(0.5) { stops.push(any_flight(edit rng, 48)) }
      :set_route(one_of(edit rng, Who.all), Route { home: site, stops })
    }
    3..=4 => {
      reset = Reset { at: any_tick(edit rng), shift: any_shift(edit rng) }
      :set_rule(site, Rule { first: rng.between(-1, 1), resets: [reset] })
    }
    else => any_action(edit rng)
  }
}

test "the server agrees with the model on journeys, whatever changes of the rules do to them" {
  set_time_limit(10m)
  var met = Set<Text>()
  for seed in 1..=12 {
    var rng = random.new(seed)
    for model in play(List.filled_by(60, _ => any_travel_action(edit rng))) {
      for route in model.routes { met.extend(model.oddities(route)) }
      for entry in model.entries {
        if entry.start is some(tick) and entry.is_in_transit {
          met.add(if model.is_under_way(entry.who, tick) { "in the air" } else { "in transit" })
        }
      }
    }
  }

  expect met.keys().sorted() == [
    "arrival repeated",
    "arrival skipped",
    "backward",
    "departure repeated",
    "departure skipped",
    "in the air",
    "in transit",
    "out of order",
  ]
}
