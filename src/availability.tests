import ./clocks { london, new_york }
import ./times { instant }

pub fn window(day: Weekday, from: Str, until: Str) -> Window {
  Window {
    day,
    from: TimeOfDay.read(from) else panic("not a time"),
    until: TimeOfDay.read(until) else panic("not a time"),
  }
}

test "an interview has to fit in the guest's local hours" {
  guest = Guest { clock: new_york(), hours: [window(:monday, "09:00", "10:00")] }
  expect guest.is_free_for(instant("2027-03-08T14:00:00Z"), 60)
  expect not guest.is_free_for(instant("2027-03-08T14:00:00Z"), 61)
  expect not guest.is_free_for(instant("2027-03-08T13:59:00Z"), 2)
  expect not guest.is_free_for(instant("2027-03-09T14:00:00Z"), 1)

  // A week later, New York has changed its clocks.
  expect guest.is_free_for(instant("2027-03-15T13:00:00Z"), 60)
  expect not guest.is_free_for(instant("2027-03-15T14:00:00Z"), 1)
}

test "windows join across midnight, on the guest's weekdays" {
  hours = [window(:monday, "00:00", "01:00"), window(:sunday, "23:00", "24:00")]
  expect Guest { clock: new_york(), hours }.is_free_for(instant("2027-03-08T04:00:00Z"), 120)
}

test "a clock that goes back during an interview can take it out of hours" {
  guest = Guest { clock: london(), hours: [window(:sunday, "01:30", "03:00")] }
  expect guest.is_free_for(instant("2027-10-31T00:30:00Z"), 30)
  expect not guest.is_free_for(instant("2027-10-31T00:30:00Z"), 90)
}

test "an interview can't run past the end of the calendar" {
  guest = Guest { clock: london(), hours: Weekday.all.map(day => window(day, "00:00", "24:00")) }
  expect guest.is_free_for(instant("9998-12-31T23:59:00Z"), 1)
  expect not guest.is_free_for(instant("9998-12-31T23:59:00Z"), 2)
}
