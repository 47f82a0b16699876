// The tables. `stet test` checks every statement in the program against them.
import server/db
import server/idempotency_sql

pub type Migrations {}

// At startup the server runs any of these that it hasn't run before. To change a table, add a step
// at the end, and never edit one that has run.
pub Migrations is db.Schema {
  steps = [
    db.app_id("aa8dd354097c3bf8"),
    idempotency_sql.create_table,
    db.step(
      "create_account",
      """
        create table account (
          id bigserial primary key,
          name text not null,
          role text not null check (role in ('guest', 'producer', 'admin')),
          token_hash bytea unique);
        insert into account (name, role) values ('admin', 'admin')
        """,
    ),
    db.step(
      "create_place",
      """
        create table place (
          id bigserial primary key,
          name text not null unique,
          first_offset text not null);
        create table clock_change (
          place_id bigint not null references place,
          at timestamptz not null,
          new_offset text not null,
          primary key (place_id, at));
        insert into place (name, first_offset) values ('Studio', '+00:00')
        """,
    ),
    db.step(
      "create_itinerary",
      """
        create table itinerary (
          guest_id bigint primary key references account,
          home_place_id bigint not null references place);
        create index itinerary_by_place on itinerary (home_place_id);
        create table leg (
          guest_id bigint not null references itinerary,
          from_date date not null,
          place_id bigint not null references place,
          primary key (guest_id, from_date));
        create index leg_by_place on leg (place_id)
        """,
    ),
    db.step(
      "create_free_hours",
      """
        create table free_hours (
          guest_id bigint not null references account,
          position integer not null,
          day text not null,
          from_time text not null,
          until_time text not null,
          primary key (guest_id, position),
          check (from_time < until_time))
        """,
    ),
  ]
}
