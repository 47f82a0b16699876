// The refusals that several routes share, and how errors are written.
import error
import json { Json }
import server/http
import ./clocks { Refusal, WallClock }
import ./times { Instant, WallTime }

table explanation(refusal: Refusal) -> error.Error {
  :skipped      => error.new(422, "the clock skips that time", code: "skipped_time")
  :repeated     => error.new(422, "that time occurs more than once, so add its offset", code: "repeated_time")
  :wrong_offset => error.new(422, "the clock has another offset at that time", code: "wrong_offset")
}

// The error lists what the caller could have meant.
pub fn of_time(refusal: Refusal, clock: WallClock, given: WallTime) -> error.Error {
  claim result.status is 400 | 422
  claim if refusal is not :skipped or clock.is_jumped(given.local) { result.status == 422 }
  claim every at: Instant {
    if clock.local_at(at) == given.local { result.status == 422 }
  }

  claim if result.status == 422 {
    result.code == match refusal {
      :skipped => "skipped_time"
      :repeated => "repeated_time"
      :wrong_offset => "wrong_offset"
    }
  }

  // No instant shows a time beyond the calendar's ends, but it isn't the clock that skips it.
  if refusal is :skipped
      and clock.jumps_over(given.local).is_empty()
      and clock.instants_showing(given.local).is_empty() {
    return error.bad_request("that time is outside the years 1 to 9998")
  }

  choices = clock.occurrences(given.local).map(at => (Text("choice"), "{clock.in_full(at)}"))
  error.with_sentence(explanation(refusal), "Choose another time.", choices)
}

pub fn no_itinerary() -> error.Error {
  error.conflict("the guest hasn't supplied an itinerary", code: "no_itinerary")
}

data WithChoices is Json { error: Text, code: Text, field: Text?, choices: List<Text> }

// Writes every error as the library does, but adds the choices to those that have them.
pub fn to_response(request: http.Request, failure: error.Error) -> http.Response {
  (_, values) = failure.sentence() else return http.json_errors(request, failure)
  field = error.field_of(failure)
  body = WithChoices {
    error: failure.public_message(),
    code: failure.client_code(),
    field: if field.is_empty() { none } else { field },
    choices: values.map(((_, choice)) => choice),
  }

  http.json(failure.status, json.encode(body))
}
