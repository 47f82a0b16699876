// Places and their clock rules, which an administrator maintains and anyone signed in may read.
import error
import json { Json }
import sql { Row }
import server/db { Db, Page, Tx }
import server/http { Created, SignedIn }
import server/owned
import server/row_ids { Id }
import server/verbs { Verbs }
import ./access { Admin, Places }
import ./clocks { Change, WallClock }
import ./retiming { Retimed }
import ./stored
import ./times { Offset }
import ./turns { wait_for_turn }

pub fn add_routes(edit router: http.Router<Text>) {
  router.query("GET /places", list_places)
  router.query("GET /places/:id", show_place)
  router.change("POST /places", create_place)
  router.with(retiming.limits, group => group.change("PUT /places/:id", replace_place))
}

data Heading is Json, Row { id: Id<Places>, name: Text }

fn list_places(_: SignedIn<Text>, edit tx: Tx, paging: owned.Wanted<100>) -> Page<Heading> {
  tx.page<Heading>(access.places(), "id", paging.page())
}

data Place is Json { id: Id<Places>, name: Text, first_offset: Offset, changes: List<Change> }

fn place_with(heading: Heading, clock: WallClock) -> Place {
  Place { id: heading.id, name: heading.name, first_offset: clock.first, changes: clock.changes }
}

fn show_place(_: SignedIn<Text>, edit tx: Tx, id: Int) -> Place {
  heading = error.found(tx.find<Heading>(access.places(), id))
  place_with(heading, error.found(stored.place_clock(edit tx, id)))
}

type Name = Text where 1 <= it.char_count() <= 100
type Changes = List<Change> where it.size <= 1000, "can have at most 1000 changes"

data NewPlace is Json { name: Name, first_offset: Offset, changes: Changes }

fn NewPlace.clock(self) -> WallClock {
  error.check_field("changes", WallClock.of(@first_offset, @changes), "has two at the same instant")
}

fn name_taken() -> error.Error {
  error.conflict("another place has that name", code: "name_taken")
}

fn create_place(admin: Admin, edit tx: Tx, new: NewPlace) -> Created<Place> {
  wait_for_turn(edit tx)
  clock = new.clock()
  heading = tx.execute_one<Heading>("""
    insert into {access.all_places(admin)} (name, first_offset) values ({new.name}, {clock.first})
    on conflict (name) do nothing returning *
    """)
    else fail name_taken()

  save_changes(admin, edit tx, heading.id.value, clock)
  Created(place_with(heading, clock))
}

fn replace_place(admin: Admin, edit tx: Tx, id: Int, new: NewPlace) -> Retimed {
  // The rules in the request are written for this place, and then its bookings are retimed.
  claim never uses Db.write except [wait_for_turn, save_place, retiming.for_place]
  claim if succeeds { save_place(place_id: id) returned _ }
  claim before save_place(_, _, _, _, saved) {
    saved.first == new.first_offset and is_permutation(saved.changes, new.changes)
  }

  claim if succeeds {
    after save_place(place_id: saved) returned _ { retiming.for_place(place_id: saved) returned _ }
  }

  wait_for_turn(edit tx)
  clock = new.clock()
  _ = error.found(tx.find<Heading>(access.places(), id))
  if tx.one<Int>("select id from {access.places()} where name = {new.name} and id <> {id}")
      is not none {
    fail name_taken()
  }

  save_place(admin, edit tx, id, new.name, clock)
  retiming.for_place(admin, edit tx, id)
}

fn save_place(admin: Admin, edit tx: Tx, place_id: Int, name: Str, clock: WallClock) {
  tx.must_change("""
    update {access.all_places(admin)} set name = {name}, first_offset = {clock.first}
    where id = {place_id}
    """)
  save_changes(admin, edit tx, place_id, clock)
}

data ChangeRow is Row { place_id: Int, change: Change }

fn save_changes(admin: Admin, edit tx: Tx, place_id: Int, clock: WallClock) {
  rows = access.all_clock_changes(admin)
  tx.execute("delete from {rows} where place_id = {place_id}")
  _ = tx.insert_all(rows, clock.changes.map(change => ChangeRow { place_id, change }))
}
