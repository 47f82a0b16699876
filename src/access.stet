// Who is calling, and which rows they may reach. A statement takes each table from one of these
// functions, which narrow it to what the caller may see or change.

import error
import json { Json }
import keys
import sql { Row }
import server/auth
import server/db { Tx }
import server/http { SignedIn, Staff }
import server/row_ids
import server/tables
import server/verbs
import ./plans { Party, Status }
import ./times { Instant }

// ## Callers
// In order of rank, since the library knows a role by its number.
pub type Role = guest | producer | admin
pub Role is Json
pub Role is Row

pub type Admin = Staff<Text>

// A producer or an administrator.
pub type Producer = verbs.HasRole<Text, 1>

// The first migration adds this account, which is an administrator.
pub const admin_id = 1

data TokenOwner is Row { id: Int, role: Role }

// That account's only token is a setting, even if an older build stored one for it. Every other
// token is stored, as its hash.
pub fn sign_in(request: http.SignInRequest, admin_token: keys.Key) -> auth.SignIn<Text> {
  proof = auth.verify_key("ADMIN_TOKEN", request.bearer(), admin_token) catch e {
    return auth.key_unavailable(e)
  }

  if proof is not none {
    return auth.by_proof_lookup(proof, _ => :found("{admin_id}", Int(Role.admin)))
  }

  auth.by_hash(request.bearer(), hash => {
    owner = Accounts.whole().find_by_token<TokenOwner>("token_hash", hash) else return :unknown
    if owner.id == admin_id { return :unknown }
    :found("{owner.id}", Int(owner.role))
  })
}

pub fn account_id(caller: SignedIn<Text>) -> Int {
  caller.id.to_int() else panic("sign_in gives an account's number")
}

data InPath { id: Int }

// Lets in the guest whom the path names, and anyone of the role `least` or above. To another guest,
// it's as if that one didn't exist.
fn admit_to_guest(caller: SignedIn<Text>, guest_id: Int, least: Role, edit tx: Tx) {
  if account_id(caller) != guest_id {
    if caller.role == Int(Role.guest) { fail error.not_found() }
    if caller.role < Int(least) { fail error.forbidden() }
  }

  _ = error.found(tx.one<Int>("select id from {guest_accounts()} where id = {guest_id}"))
}

pub check SeesGuest { pub guest_id: Int }

pub SeesGuest is verbs.Caller<Text> {
  checks = ["that guest or a producer"]
  may_write = false

  fn admit(take by: SignedIn<Text>, given: InPath, edit tx: Tx) -> SeesGuest {
    admit_to_guest(by, given.id, :producer, edit tx)
    SeesGuest { guest_id: given.id }
  }
}

pub check EditsGuest { pub guest_id: Int }

pub EditsGuest is verbs.Caller<Text> {
  checks = ["that guest or an administrator"]

  fn admit(take by: SignedIn<Text>, given: InPath, edit tx: Tx) -> EditsGuest {
    admit_to_guest(by, given.id, :admin, edit tx)
    EditsGuest { guest_id: given.id }
  }
}

// ## Tables

pub type Accounts {}

Accounts is tables.Shared { name = "account" }

pub fn all_accounts(_: Admin) -> sql.Writable<Accounts, sql.Everyone> { Accounts.rows() }

// A guest sees only their own.
pub fn visible_accounts(caller: SignedIn<Text>) -> sql.Rows<Accounts> {
  if caller.role > Int(Role.guest) { return Accounts.rows().read_only() }
  Accounts.rows().where("id = {account_id(caller)}").read_only()
}

fn guest_accounts() -> sql.Rows<Accounts> { Accounts.rows().where("role = 'guest'").read_only() }
pub fn all_guests(_: Producer) -> sql.Rows<Accounts> { guest_accounts() }

// Anyone may read a place's clock rules, and only an administrator changes them.
pub type Places {}
Places is tables.Shared { name = "place" }

pub Places is row_ids.Table {
  Key = Int
  fn column() -> row_ids.Column { Places.whole().ids_in("id") }
}

pub type ClockChanges {}
ClockChanges is tables.Shared { name = "clock_change" }

pub fn places() -> sql.Rows<Places> { Places.rows().read_only() }
pub fn clock_changes() -> sql.Rows<ClockChanges> { ClockChanges.rows().read_only() }
pub fn all_places(_: Admin) -> sql.Writable<Places, sql.Everyone> { Places.rows() }

pub fn all_clock_changes(_: Admin) -> sql.Writable<ClockChanges, sql.Everyone> {
  ClockChanges.rows()
}

pub type Itineraries {}
Itineraries is tables.Shared { name = "itinerary" }

pub type Legs {}
Legs is tables.Shared { name = "leg" }

pub type FreeHours {}
FreeHours is tables.Shared { name = "free_hours" }

pub fn own_itinerary(caller: EditsGuest) -> sql.Writable<Itineraries, sql.Everyone> {
  Itineraries.rows().restrict_to("guest_id = {caller.guest_id}")
}

pub fn own_legs(caller: EditsGuest) -> sql.Writable<Legs, sql.Everyone> {
  Legs.rows().restrict_to("guest_id = {caller.guest_id}")
}

pub fn own_hours(caller: EditsGuest) -> sql.Writable<FreeHours, sql.Everyone> {
  FreeHours.rows().restrict_to("guest_id = {caller.guest_id}")
}

// These have every guest's rows, so package.stet lets only stored.stet call them.
pub fn itineraries() -> sql.Rows<Itineraries> { Itineraries.rows().read_only() }
pub fn legs() -> sql.Rows<Legs> { Legs.rows().read_only() }
pub fn free_hours() -> sql.Rows<FreeHours> { FreeHours.rows().read_only() }

pub type Bookings {}

Bookings is tables.Shared {
  name = "booking"
  fixed = ["guest_id", "producer_id"]
}

pub Bookings is row_ids.Table {
  Key = Int
  fn column() -> row_ids.Column { Bookings.whole().ids_in("id") }
}

// A guest sees their own, and everyone else sees the whole schedule.
pub fn visible_bookings(caller: SignedIn<Text>) -> sql.Rows<Bookings> {
  if caller.role > Int(Role.guest) { return Bookings.rows().read_only() }
  Bookings.rows().where("guest_id = {account_id(caller)}").read_only()
}

pub data Summary {
  id: row_ids.Id<Bookings>,
  title: Text,
  guest_name: Text,
  producer_name: Text,
  starts_at: Instant?,
  minutes: Int,
}

pub Summary is Json
pub Summary is Row

// A guest can't read other accounts, but here they get the names of their own bookings' producers.
pub fn visible_summaries(caller: SignedIn<Text>) -> sql.Rows<Summary> {
  """
    select booking.id, booking.title, guest.name as guest_name, producer.name as producer_name,
      booking.starts_at, booking.minutes
    from {visible_bookings(caller)}
    join {Accounts.rows()} guest on guest.id = booking.guest_id
    join {Accounts.rows()} producer on producer.id = booking.producer_id
    """
}

// Those that a producer may change. An administrator may change any.
pub fn own_bookings(producer: Producer) -> sql.Writable<Bookings, sql.Everyone> {
  if producer.caller.role == Int(Role.admin) { return Bookings.rows() }
  Bookings.rows().restrict_to("producer_id = {account_id(producer.caller)}")
}

// Those on which the caller may record that this party has been told. A guest speaks for
// themselves, and a producer for both parties to their own bookings.
pub fn bookings_to_mark(
  caller: SignedIn<Text>,
  party: Party,
) -> sql.Writable<Bookings, sql.Everyone> {
  if caller.role == Int(Role.admin) { return Bookings.rows() }
  me = account_id(caller)
  Bookings.rows().where(match party {
    :producer => "producer_id = {me}"
    :guest => "{me} in (producer_id, guest_id)"
  })
}

// Everyone's, whoever is calling. package.stet lets only retiming.stet call this.
pub fn bookings_to_retime() -> sql.Writable<Bookings, sql.Everyone> { Bookings.rows() }

pub type Turn {}
Turn is tables.Shared { name = "turn" }

// Its one row is for turns.stet.
pub fn turn() -> sql.Writable<Turn, sql.Everyone> { Turn.rows() }

// The airtime that's held, without whom or what it's for.
pub data Airtime is Row {
  id: Int,
  status: Status,
  starts_at: Moment?,
  late_start: Moment?,
  held_starts: List<Moment>,
  minutes: Int,
}

pub fn airtime() -> sql.Rows<Airtime> {
  "select id, status, starts_at, late_start, held_starts, minutes from {Bookings.rows()}"
}
