// Instants, clock readings and offsets, all in whole minutes, and how they're written.
import time { Date, TimeOfDay }

pub const minutes_per_day = 24 * 60

// Minutes since 1970-01-01T00:00 UTC. It's in the years 1 to 9998, so every clock can show it.
pub type Instant = distinct Int
  where -719_162 * minutes_per_day <= Int(it) < 2_932_532 * minutes_per_day

pub const first_instant = Instant(-719_162 * minutes_per_day)
pub const last_instant = Instant(2_932_532 * minutes_per_day - 1)

// What a clock shows, as minutes since it showed 1970-01-01T00:00. It's in the years 0 to 9999.
pub type Local = distinct Int
  where -719_528 * minutes_per_day <= Int(it) < 2_932_897 * minutes_per_day

// How many minutes a clock is ahead of UTC.
pub type Offset = distinct Int where -minutes_per_day < Int(it) < minutes_per_day

// Any two instants at which clocks show the same time are fewer than this many minutes apart.
pub const widest_shift = 2 * minutes_per_day

pub proof fn no_shift_is_wider(at: Instant, offset: Offset, other: Instant, other_offset: Offset) {
  claim if at.at_offset(offset) == other.at_offset(other_offset) {
    Int(other) < Int(at) + widest_shift
  }
}

// A date whose whole day is within an Instant's range, on any clock.
pub type Day = Date where 2 <= it.year <= 9997, "must be in the years 2 to 9997"

// A local time as someone gives it. The offset says which is meant, if the clock shows it twice.
pub data WallTime { local: Local, offset: Offset? = none }

// The minutes of UTC from `from` up to `until`. It may be empty, or reach beyond any Instant.
pub data Stretch { from: Int, until: Int }

pub fn Stretch.has(self, minute: Int) -> Bool { @from <= minute < @until }

// Returns the minute in which `moment` falls.
pub fn minute_of(moment: Moment) -> Instant? {
  claim every at: Instant { (result == at) == at.includes(moment) }

  Instant.of(moment.micros().floor_div(60_000_000))
}

pub spec fn Instant.includes(self, moment: Moment) -> Bool {
  0 <= moment.micros() - Int(self) * 60_000_000 < 60_000_000
}

pub fn Instant.moment(self) -> Moment {
  claim result.micros() == Int(self) * 60_000_000

  Moment.from_seconds(Int(self) * 60)
}

pub fn Instant.at_offset(self, offset: Offset) -> Local {
  claim Int(result) == Int(self) + Int(offset)

  Local(Int(self) + Int(offset))
}

pub fn midnight(date: Date) -> Local {
  claim Int(result) == date.day_number() * 24 * 60

  Local(date.day_number() * minutes_per_day)
}

pub fn Local.date(self) -> Date {
  claim 0 <= Int(self) - result.day_number() * 24 * 60 < 24 * 60

  Date.from_day_number(Int(self).floor_div(minutes_per_day))
}

pub fn Local.minute_of_day(self) -> Int {
  claim result == Int(self) - Int(midnight(@date()))

  Int(self).floor_mod(minutes_per_day)
}

// ## As text

pub fn hours_and_minutes(minutes: Int) -> Text {
  "{(minutes / 60).zero_pad(2)}:{(minutes % 60).zero_pad(2)}"
}

// Reads 00:00 to 23:59 as a count of minutes.
pub fn read_hours_and_minutes(text: Str) -> Int? {
  if text.size != 5 { return none }

  // The library's claims only cover a time that has seconds.
  parsed = try TimeOfDay.parse("{text}:00")
  Int(parsed.hour) * 60 + Int(parsed.minute)
}

fn Local.written(self) -> Text { "{@date()}T{hours_and_minutes(@minute_of_day())}" }

pub Instant is Shown {
  fn text(self) -> Text { "{Local(Int(self)).written()}:00Z" }
}

pub Instant is FromText {
  misfit = "must be a whole minute in the years 1 to 9998, such as 2027-03-28T01:00:00Z"

  fn read(text: Str) -> Instant? {
    moment = try time.parse(text)
    instant = try minute_of(moment)
    if instant.moment() == moment { instant } else { none }
  }
}

pub Offset is Shown {
  fn text(self) -> Text {
    "{if self < 0 { "-" } else { "+" }}{hours_and_minutes(Int(self).abs())}"
  }
}

pub Offset is FromText {
  misfit = "must be an offset from -23:59 to +23:59, such as +05:30"

  fn read(text: Str) -> Offset? {
    if text.strip_prefix("+") is some(ahead) { return Offset(try read_hours_and_minutes(ahead)) }
    Offset(-(try read_hours_and_minutes(try text.strip_prefix("-"))))
  }
}

pub WallTime is Shown {
  fn text(self) -> Text {
    offset = @offset else return @local.written()
    "{@local.written()}{offset}"
  }
}

pub WallTime is FromText {
  misfit = "must be a local time such as 2027-10-31T01:30 or 2027-10-31T01:30+01:00"

  fn read(text: Str) -> WallTime? {
    (date, after) = text.cut('T')
    rest = try after
    minutes = try read_hours_and_minutes(try rest.slice(0, 5))
    local = Local(Int(midnight(try Date.parse(date))) + minutes)
    if rest.size == 5 { return WallTime { local } }
    WallTime { local, offset: try Offset.read(rest[5..]) }
  }
}

// A local time that's been sent or stored means the same when it comes back, offset and all.
pub proof fn wall_time_reads_back(given: WallTime) {
  claim WallTime.read("{given}") == given

  hours_and_minutes_read_back(given.local.minute_of_day())
  time.date_text_round_trip(given.local.date(), [])
  if given.offset is some(offset) { offset_reads_back(offset) }
}

pub proof fn instant_reads_back(at: Instant) {
  claim Instant.read("{at}") == at

  hours_and_minutes_read_back(Local(Int(at)).minute_of_day())
  time.date_text_round_trip(Local(Int(at)).date(), [])
}

pub proof fn offset_reads_back(offset: Offset) {
  claim Offset.read("{offset}") == offset

  hours_and_minutes_read_back(Int(offset).abs())
}

proof fn hours_and_minutes_read_back(minutes: Int) {
  require 0 <= minutes < minutes_per_day

  claim hours_and_minutes(minutes).size == 5
  claim read_hours_and_minutes(hours_and_minutes(minutes)) == minutes

  spec full = TimeOfDay { hour: u8(minutes / 60), minute: u8(minutes % 60), second: 0, ms: 0 }
  prove "{hours_and_minutes(minutes)}:00".bytes == full.printed()
}
