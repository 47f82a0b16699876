// The tables. Local times and offsets are kept as the text that the API shows.
import server/db
import server/idempotency_sql

pub type Migrations {}

// At startup the server runs any of these that it hasn't run before. To change a table, add a step
// at the end, and never edit one that has run.
pub Migrations is db.Schema {
  steps = [
    db.app_id("aa8dd354097c3bf8"),
    idempotency_sql.create_table,
    db.step(
      "create_account",
      """
        create table account (
          id bigserial primary key,
          name text not null,
          role text not null check (role in ('guest', 'producer', 'admin')),
          token_hash bytea unique);
        insert into account (name, role) values ('admin', 'admin')
        """,
    ),
    db.step(
      "create_place",
      """
        create table place (
          id bigserial primary key,
          name text not null unique,
          first_offset text not null);
        create table clock_change (
          place_id bigint not null references place,
          at timestamptz not null,
          new_offset text not null,
          primary key (place_id, at));
        insert into place (name, first_offset) values ('Studio', '+00:00')
        """,
    ),
    db.step(
      "create_itinerary",
      """
        create table itinerary (
          guest_id bigint primary key references account,
          home_place_id bigint not null references place);
        create index itinerary_by_place on itinerary (home_place_id);
        create table leg (
          guest_id bigint not null references itinerary,
          from_date date not null,
          place_id bigint not null references place,
          primary key (guest_id, from_date));
        create index leg_by_place on leg (place_id)
        """,
    ),
    db.step(
      "create_free_hours",
      """
        create table free_hours (
          guest_id bigint not null references account,
          position integer not null,
          day text not null,
          from_time text not null,
          until_time text not null,
          primary key (guest_id, position),
          check (from_time < until_time))
        """,
    ),
    db.step(
      "create_booking",
      """
        create table booking (
          id bigserial primary key,
          title text not null,
          guest_id bigint not null references itinerary,
          producer_id bigint not null references account,
          anchor text not null,
          anchor_time text not null,
          minutes integer not null,
          status text not null,
          starts_at timestamptz,
          studio_time text,
          guest_time text,
          is_outside_hours boolean not null,
          producer_told text,
          guest_told text,
          must_tell_producer boolean not null,
          must_tell_guest boolean not null,
          constraint has_times_if_scheduled check (
            num_nonnulls(starts_at, studio_time, guest_time)
              = case status when 'scheduled' then 3 else 0 end),
          constraint keeps_anchor_time check (
            left(anchor_time, 16)
              = left(case anchor when 'studio' then studio_time else guest_time end, 16)));
        create index booking_by_start on booking (starts_at, id);
        create index booking_by_guest on booking (guest_id, starts_at, id)
        """,
    ),
    db.step(
      "index_notices",
      """
        create index booking_to_tell on booking (anchor_time, id)
        where (must_tell_producer or must_tell_guest)
        """,
    ),
  ]
}
