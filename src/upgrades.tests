// Starts the server on bookings that an older build wrote.
import keys { KeyChecks }
import sql
import server/db { Schema }
import server/scenarios
import server/test_db
import ./database
import ./main
import ./station {
  add_local_guest, add_person, admin, cancel, notices_for, refusal, set_studio, test_keys,
  with_token,
}

with scenarios
with Keys, KeyChecks = test_keys()

// The studio is at +01:00. Gia is account 2 and lives at -03:30, and Pat is account 3.
const old_station: Sql = """
  update place set first_offset = '+01:00';
  insert into place (name, first_offset) values ('Home', '-03:30');
  insert into account (name, role) values ('gia', 'guest'), ('pat', 'producer');
  insert into itinerary values (2, 2)
  """

// Each older build had run this many of today's migrations. The comment names its last.
table OldBuild    | migrations: Int {
  before_doubts   | 11  // create_turn
  before_journeys | 15  // add_told_canceled
  before_holds    | 18  // guard_start_on_journeys
}

// Runs this build on a database in which `build` left the old station and these rows.
fn upgrade_from(build: OldBuild, rows: [Sql], scene: fn()) {
  steps = database.Migrations.steps[..build.migrations]
  test_db.run(main.main, steps, inserts: [old_station] + rows, scene)
}

// Nobody is listed for any of these, and the last has aired.
const told_offsets: Sql = """
  insert into booking (title, guest_id, producer_id, anchor, anchor_time, minutes, status, starts_at,
    studio_time, guest_time, is_outside_hours, producer_told, guest_told, must_tell_producer,
    must_tell_guest)
  select 't', 2, 3, 'studio', day || 'T12:00', 30, 'scheduled', (day || 'T11:00Z')::timestamptz,
    day || 'T12:00', day || 'T07:30', true, day || 'T12:00' || producer, day || 'T07:30' || guest,
    false, false
  from (values
    ('2030-10-01', '', ''),
    ('2030-10-02', '+01:00', '-03:30'),
    ('2030-10-03', '+00:00', ''),
    ('2030-10-04', '', '-02:30'),
    ('2026-10-05', '+00:00', '-02:30')
  ) told (day, producer, guest)
  """

test "whoever was left with a wrong offset is listed, if the interview is still to come" {
  upgrade_from(:before_doubts, [told_offsets], () => {
    expect notices_for(admin()) == [
      "pat: 2030-10-03T12:00+00:00 to 2030-10-03T12:00",
      "gia: 2030-10-04T07:30-02:30 to 2030-10-04T07:30",
    ]
    expect set_studio("+01:00").json_at("changed_bookings") == "[]"
  })
}

// Gia has yet to hear that the first is canceled. The last only has no time for now.
const without_times: sql.Sql = """
  insert into booking (title, guest_id, producer_id, anchor, anchor_time, minutes, status,
    is_outside_hours, guest_told, must_tell_producer, must_tell_guest)
  select 't', 2, 3, 'studio', '2030-10-01T12:00', 30, status, false, told, false, told is not null
  from (values ('canceled', '2030-10-01T07:30'), ('canceled', null), ('skipped_time', null))
    old (status, told)
  """

test "a booking that was already canceled keeps its notices, even if it's canceled again" {
  upgrade_from(:before_doubts, [without_times], () => {
    pending: Text = "gia: 2030-10-01T07:30 to null"
    expect notices_for(admin()) == [pending]
    for id in [1, 2] { expect cancel(admin(), id).status() == 200 }

    expect notices_for(admin()) == [pending]

    expect cancel(admin(), 3).status() == 200
    expect notices_for(admin()) == [pending, "gia: null to null", "pat: null to null"]
  })
}

test "a disturbed booking that lost a start under an older build is listed on any day" {
  upgrade_from(:before_doubts, [without_times], () => {
    day = "from=2041-01-01T00:00:00Z&until=2041-01-02T00:00:00Z"
    if each(false, true) { expect cancel(admin(), 3).status() == 200 }

    page = admin().get("/bookings?disturbed=true&{day}")
    expect List.filled_by(page.int_at("items.size"), i => page.int_at("items.{i}.id")) == [1, 3]
    expect admin().get("/bookings?{day}").json_at("items") == "[]"
  })
}

const waiting: Sql = """
  insert into clock_change values (1, '2030-10-27T01:00Z', '+00:00');
  insert into booking (title, guest_id, producer_id, anchor, anchor_time, minutes, status,
    is_outside_hours, must_tell_producer, must_tell_guest)
  values ('t', 2, 3, 'studio', '2030-10-27T01:30', 30, 'repeated_time', false, false, false)
  """

test "a booking that was already waiting to be clarified gets its hold when it's next retimed" {
  upgrade_from(:before_doubts, [waiting], () => {
    expect admin().put("/guests/2/hours", `{"hours":[]}`).json_at("changed_bookings") == "[1]"
    (pam, gus) = (add_person("pam", "producer"), add_local_guest("gus"))
    expect refusal(pam.book(gus, "studio", "2030-10-27T01:30+00:00")) == "409 airtime_taken"
  })
}

const dated_legs: Sql = """
  insert into leg values (2, '2030-10-20', 2), (2, '2030-10-03', 1), (2, '2030-10-25', 1)
  """

test "legs keep their order of date, and no booking starts out in transit" {
  upgrade_from(:before_journeys, [told_offsets, dated_legs], () => {
    expect admin().get("/guests/2/itinerary").json_at("legs")
      == `[{"from":"2030-10-03","place_id":1},{"from":"2030-10-20","place_id":2},{"from":"2030-10-25","place_id":1}]`
    expect admin().get("/bookings/1").json_at("is_in_transit") == "false"
  })
}

const handed_out: Sql =
  "update account set token_hash = sha256(convert_to('old token ' || id, 'utf8'))"

test "a token that an older build gave account 1 stops working, and the others go on" {
  upgrade_from(:before_holds, [handed_out], () => {
    expect with_token("pat", "old token 3").get("/places").status() == 200
    expect with_token("thief", "old token 1").get("/places").status() == 401
    expect admin().get("/places").status() == 200
  })
}
