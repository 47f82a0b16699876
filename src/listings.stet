// Shows bookings, one at a time or in filtered lists, each with those that it clashes with.
import error
import format
import json { Json }
import sql { Row }
import server/db { Page, Tx }
import server/http { SignedIn }
import server/owned
import server/row_ids { Id }
import server/verbs { Verbs }
import ./access { Bookings, Summary }
import ./availability { longest_interview }
import ./plans { Terms, Timing }
import ./stored
import ./times { Instant }

// A page of the longest interviews, each with a clash in every minute, can be over 100 MB.
const page_limits = http.Options { cpu: 2s, memory: 1 << 30 }

pub fn add_routes(edit router: http.Router<Text>) {
  router.with(page_limits, group => group.query("GET /bookings", list_bookings))
  router.query("GET /bookings/:id", show_booking)
}

pub data Booking {
  id: Id<Bookings>,
  title: Text,
  guest_id: Int,
  producer_id: Int,
  terms: format.Flat<Terms>,
  timing: format.Flat<Timing>,
  may_start_at: Instant?,
  has_clash: Bool,
  clashes_with: List<Summary> = [],
  must_tell_producer: Bool,
  must_tell_guest: Bool,
}

pub Booking is Json { writes_null = true }
Booking is Row { skip clashes_with }
pub Booking is row_ids.Searchable

// How long the interview in a row lasts, and when it ends.
const length: Sql = "minutes * interval '1 minute'"
const ends_at: Sql = "starts_at + {length} as ends_at"

// Whether the rows `booking` and `other` clash. The longest interview bounds the index's search.
fn overlap() -> sql.Fragment<access.Airtime> {
  """
    other.id <> booking.id
      and other.starts_at > booking.starts_at - {1m * longest_interview}::interval
      and other.starts_at < booking.ends_at and booking.starts_at < other.ends_at
    """
}

// A list can be filtered by more than it shows.
data Visible is Row { booking: Booking, ends_at: Moment?, lost_start: Instant? }

// A change to one guest's times can put their booking on top of another's, so clashes aren't
// stored. A doubt runs out with no write to its row. `now` is the server's and not the database's,
// so that reads and writes agree on what's over.
fn visible(caller: SignedIn<Text>, now: Instant) -> sql.Rows<Visible> {
  """
    select booking.*,
      exists (select 1 from (select *, {ends_at} from {access.airtime()} held) other where {overlap()})
        as has_clash,
      case when late_start + {length} > {now} then late_start end as may_start_at
    from (select *, {ends_at} from {access.visible_bookings(caller)}) booking
    """
}

// This lists only bookings that the caller may see, so a guest can have a clash and an empty list.
fn Booking.load_clashes(edit self, caller: SignedIn<Text>, edit tx: Tx) {
  if not @has_clash { return }
  @clashes_with = tx.all<Summary>("""
    select other.*
    from (select *, {ends_at} from {access.airtime()} held) booking
    join (select *, {ends_at} from {access.visible_summaries(caller)} shown) other on {overlap()}
    where booking.id = {@id}
    order by other.starts_at, other.id
    """)
}

pub fn show_booking(caller: SignedIn<Text>, edit tx: Tx, id: Int) -> Booking {
  var booking = error.found(tx.find<Booking>(visible(caller, stored.now()), id))
  booking.load_clashes(caller, edit tx)
  booking
}

data Filter is http.Query {
  guest_id: Int? = none,
  from: Instant? = none,
  until: Instant? = none,
  disturbed: Bool? = none,
}

// In a list of disturbed bookings, one with no start goes by the start that it lost. If that isn't
// known, it could have been at any time.
fn Filter.in_period(self, rows: sql.Rows<Visible>) -> sql.Rows<Visible> {
  if @from is none and @until is none { return rows }
  from = @from else times.first_instant
  until = @until?.moment() else (times.last_instant.moment() + 1m)
  starts: sql.Where<Visible> = "starts_at >= {from} and starts_at < {until}"
  if @disturbed != true { return rows.where(starts) }
  rows.where_any([
    starts,
    "starts_at is null and (lost_start is null or (lost_start >= {from} and lost_start < {until}))",
  ])
}

fn list_bookings(
  caller: SignedIn<Text>,
  edit tx: Tx,
  filter: Filter,
  paging: owned.Wanted<100>,
) -> Page<Booking> {
  now = stored.now()
  var rows = filter.in_period(visible(caller, now))
  if filter.guest_id is some(guest_id) { rows = rows.where("guest_id = {guest_id}") }
  if filter.disturbed is some(wanted) {
    // A clash, a journey or an awkward hour stops mattering once the interview is over.
    rows = rows.where("""
      {wanted} = (status not in ('scheduled', 'canceled') or must_tell_producer or must_tell_guest
        or may_start_at is not null
        or (ends_at > {now} and (is_outside_hours or is_in_transit or has_clash)))
      """)
  }

  var page = tx.page<Booking>(rows, "starts_at, id", paging.page())
  for edit booking in page.items { booking.load_clashes(caller, edit tx) }
  page
}
