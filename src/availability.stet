// When a guest can be interviewed: in weekly hours that are read on their clock, wherever they are,
// unless they're in transit.
import json { Json }
import sql { Row }
import ./clocks { WallClock }
import ./times { Instant, Local, Stretch, minutes_per_day }

pub type Weekday = monday | tuesday | wednesday | thursday | friday | saturday | sunday
pub Weekday is Json, Row

// Minutes since midnight. A window can end at 24:00.
pub type TimeOfDay = distinct Int where 0 <= Int(it) <= minutes_per_day

pub TimeOfDay is Shown, FromText {
  misfit = "must be a time from 00:00 to 24:00"

  fn text(self) -> Text { times.hours_and_minutes(Int(self)) }

  fn read(text: Str) -> TimeOfDay? {
    if text == "24:00" { return TimeOfDay(minutes_per_day) }
    TimeOfDay(try times.read_hours_and_minutes(text))
  }
}

pub data Window { day: Weekday, from: TimeOfDay, until: TimeOfDay }
  where from < until, "must end after it begins, by 24:00"

pub Window is Json

pub Window is Row {
  from as "from_time"
  until as "until_time"
}

// The date on which this weekday first came in January 1970, which is when local times begin.
spec fn first_date(day: Weekday) -> Int {
  match day {
    :thursday => 1
    :friday => 2
    :saturday => 3
    :sunday => 4
    :monday => 5
    :tuesday => 6
    :wednesday => 7
  }
}

// A window comes round every seven days. It has the minute `from`, and not the minute `until`.
spec fn is_in_window(window: Window, local: Local) -> Bool {
  since_its_day_began = (Int(local) - (first_date(window.day) - 1) * 24 * 60).floor_mod(7 * 24 * 60)
  Int(window.from) <= since_its_day_began < Int(window.until)
}

fn Window.covers(self, local: Local) -> Bool {
  claim result == is_in_window(self, local)

  Int(@from) <= local.minute_of_day() < Int(@until) and local.date().weekday() == Int(@day) + 1
}

// Windows may overlap or touch, and an interview can run from one into the next.
pub data Guest { clock: WallClock, hours: List<Window>, transits: List<Stretch> = [] }

// `minute` is a minute of UTC. Nobody is free after the last Instant.
pub fn Guest.is_free_at(self, minute: Int) -> Bool {
  claim result
    == (Instant.of(minute) is some(at)
      and any window in @hours { is_in_window(window, @clock.local_at(at)) })

  local = @clock.local_at(Instant.of(minute) else return false)
  @hours.any(window => window.covers(local))
}

pub fn Guest.is_in_transit_at(self, minute: Int) -> Bool {
  claim result == any transit in @transits { transit.from <= minute < transit.until }

  @transits.any(transit => transit.has(minute))
}

// How many minutes an interview takes. They really pass, whatever the clocks do meanwhile.
pub const longest_interview = 12 * 60
pub type Length = Int where 1 <= it <= longest_interview

// This looks at every minute, since the guest's clock may jump in the middle of the interview.
pub fn Guest.is_free_for(self, start: Instant, minutes: Length) -> Bool {
  claim result == every minute in Int(start)..Int(start) + minutes { @is_free_at(minute) }

  for minute in Int(start)..Int(start) + minutes {
    if not @is_free_at(minute) { return false }
  }

  true
}

pub fn Guest.is_in_transit_during(self, start: Instant, minutes: Length) -> Bool {
  claim result == any minute in Int(start)..Int(start) + minutes { @is_in_transit_at(minute) }

  (from, until) = (Int(start), Int(start) + minutes)
  found = @transits.first_where(transit => max(transit.from, from) < min(transit.until, until))
  prove if found is some(transit) { @is_in_transit_at(max(transit.from, from)) }
  found is not none
}
