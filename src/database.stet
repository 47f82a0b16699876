// The tables. Local times and offsets are kept as the text that the API shows.
import server/db
import server/idempotency_sql

pub type Migrations {}

// At startup the server runs any of these that it hasn't run before. To change a table, add a step
// at the end, and never edit one that has run.
pub Migrations is db.Schema {
  steps = [
    db.app_id("aa8dd354097c3bf8"),
    idempotency_sql.create_table,
    db.step(
      "create_account",
      """
        create table account (
          id bigserial primary key,
          name text not null,
          role text not null check (role in ('guest', 'producer', 'admin')),
          token_hash bytea unique);
        insert into account (name, role) values ('admin', 'admin')
        """,
    ),
    db.step(
      "create_place",
      """
        create table place (
          id bigserial primary key,
          name text not null unique,
          first_offset text not null);
        create table clock_change (
          place_id bigint not null references place,
          at timestamptz not null,
          new_offset text not null,
          primary key (place_id, at));
        insert into place (name, first_offset) values ('Studio', '+00:00')
        """,
    ),
    db.step(
      "create_itinerary",
      """
        create table itinerary (
          guest_id bigint primary key references account,
          home_place_id bigint not null references place);
        create index itinerary_by_place on itinerary (home_place_id);
        create table leg (
          guest_id bigint not null references itinerary,
          from_date date not null,
          place_id bigint not null references place,
          primary key (guest_id, from_date));
        create index leg_by_place on leg (place_id)
        """,
    ),
    db.step(
      "create_free_hours",
      """
        create table free_hours (
          guest_id bigint not null references account,
          position integer not null,
          day text not null,
          from_time text not null,
          until_time text not null,
          primary key (guest_id, position),
          check (from_time < until_time))
        """,
    ),
    db.step(
      "create_booking",
      """
        create table booking (
          id bigserial primary key,
          title text not null,
          guest_id bigint not null references itinerary,
          producer_id bigint not null references account,
          anchor text not null,
          anchor_time text not null,
          minutes integer not null,
          status text not null,
          starts_at timestamptz,
          studio_time text,
          guest_time text,
          is_outside_hours boolean not null,
          producer_told text,
          guest_told text,
          must_tell_producer boolean not null,
          must_tell_guest boolean not null,
          constraint has_times_if_scheduled check (
            num_nonnulls(starts_at, studio_time, guest_time)
              = case status when 'scheduled' then 3 else 0 end),
          constraint keeps_anchor_time check (
            left(anchor_time, 16)
              = left(case anchor when 'studio' then studio_time else guest_time end, 16)));
        create index booking_by_start on booking (starts_at, id);
        create index booking_by_guest on booking (guest_id, starts_at, id)
        """,
    ),
    db.step(
      "index_notices",
      """
        create index booking_to_tell on booking (anchor_time, id)
        where (must_tell_producer or must_tell_guest)
        """,
    ),

    // No transaction may both change a clock and alter a booking's terms. These are plain triggers,
    // so that a booking whose terms stay the same doesn't pay for the check.
    db.step(
      "guard_terms",
      """
        create function note_change_of_clocks() returns trigger language plpgsql as $$
        begin
          perform set_config('station.changes_clocks', 'yes', true);
          return null;
        end $$;
        create trigger changes_clocks after update on place
          execute function note_change_of_clocks();
        create trigger changes_clocks after insert or update or delete on clock_change
          execute function note_change_of_clocks();
        create trigger changes_clocks after update on itinerary
          execute function note_change_of_clocks();
        create trigger changes_clocks after insert or update or delete on leg
          execute function note_change_of_clocks();

        create function check_terms_outlast_clocks() returns trigger language plpgsql as $$
        begin
          if current_setting('station.changes_clocks', true) = 'yes' then
            raise check_violation using constraint = 'terms_outlast_clocks',
              message = 'a change of clocks altered the terms of a booking';
          end if;
          return null;
        end $$;
        create constraint trigger terms_outlast_clocks after update on booking
          initially deferred for each row
          when ((old.anchor, old.anchor_time, old.minutes) <> (new.anchor, new.anchor_time, new.minutes))
          execute function check_terms_outlast_clocks()
        """,
    ),

    // Whenever a booking's times are written, its anchor clock has to show its anchor time at its
    // start. This works the clocks out afresh, so it's also a check on how the server loads them.
    // It leaves out a change of clocks, which it would slow by a third. What those save is proved.
    db.step(
      "guard_start",
      """
        create function local_at(at_place bigint, moment timestamptz) returns timestamp
        language plpgsql stable as $$
        begin
          return (moment at time zone 'UTC') + coalesce(
            (select new_offset from clock_change where place_id = at_place and at <= moment
              order by at desc limit 1),
            (select first_offset from place where id = at_place))::interval;
        end $$;

        -- A leg has begun if its place's clock shows its date, or did before it was set back.
        -- An offset is under a day, so of the last three that could have begun, the earliest has.
        create function place_of_guest(guest bigint, moment timestamptz) returns bigint
        language plpgsql stable as $$
        declare
          trip leg;
        begin
          for trip in select * from leg
            where guest_id = guest and from_date <= (moment at time zone 'UTC')::date + 1
            order by from_date desc limit 3
          loop
            if local_at(trip.place_id, moment) >= trip.from_date then return trip.place_id; end if;
            perform from clock_change
            where place_id = trip.place_id and at <= moment
              and at > (trip.from_date - 1)::timestamp at time zone 'UTC'
              and local_at(trip.place_id, at - interval '1 minute') >= trip.from_date;
            if found then return trip.place_id; end if;
          end loop;
          return (select home_place_id from itinerary where guest_id = guest);
        end $$;

        create function check_starts_at_anchor_time() returns trigger language plpgsql as $$
        declare
          by_studio boolean := new.anchor = 'studio';
          shown text := case when by_studio then new.studio_time else new.guest_time end;
          reading timestamp := local_at(
            case when by_studio then 1 else place_of_guest(new.guest_id, new.starts_at) end,
            new.starts_at);
        begin
          if reading <> left(new.anchor_time, 16)::timestamp
            or reading - (new.starts_at at time zone 'UTC') <> nullif(substr(shown, 17), '')::interval
          then
            raise check_violation using constraint = 'starts_at_anchor_time',
              message = 'a booking does not start at its anchor time';
          end if;
          return null;
        end $$;
        create constraint trigger starts_at_anchor_time
          after insert or update of starts_at, anchor, anchor_time, studio_time, guest_time on booking
          initially deferred for each row
          when (new.starts_at is not null
            and current_setting('station.changes_clocks', true) is distinct from 'yes')
          execute function check_starts_at_anchor_time()
        """,
    ),
    db.step(
      "create_turn",
      "create table turn (times_taken bigint not null); insert into turn values (0)",
    ).ignorable(),
    db.step(
      "add_late_start",
      """
        alter table booking add column late_start timestamptz;
        create index booking_in_doubt on booking (late_start) where late_start is not null
        """,
    ),
    db.step(
      "add_confirmed_aired",
      "alter table booking add column is_confirmed_aired boolean not null default false",
    ),

    // An older build left these people off the list. The offset begins at a time's 17th character.
    db.step(
      "list_wrong_offsets",
      """
        update booking set must_tell_producer = true
        where starts_at > now()
          and left(producer_told, 16)::timestamp - (starts_at at time zone 'UTC')
            <> nullif(substr(producer_told, 17), '')::interval;
        update booking set must_tell_guest = true
        where starts_at > now()
          and left(guest_told, 16)::timestamp - (starts_at at time zone 'UTC')
            <> nullif(substr(guest_told, 17), '')::interval
        """,
    ).ignorable(),

    // Whoever has no notice of an earlier cancellation counts as told, so it never gets a new one.
    db.step(
      "add_told_canceled",
      """
        alter table booking
          add column producer_told_canceled boolean not null default false,
          add column guest_told_canceled boolean not null default false;
        update booking
        set producer_told_canceled = not must_tell_producer, guest_told_canceled = not must_tell_guest
        where status = 'canceled'
        """,
    ),
    db.step(
      "add_in_transit",
      "alter table booking add column is_in_transit boolean not null default false",
    ),

    // An older build can neither read a journey nor save a leg with its position.
    db.step(
      "add_journeys",
      """
        alter table leg
          add column position integer,
          add column departs text,
          add column arrives text,
          add column minutes_before integer,
          add column minutes_after integer;
        update leg set position = ranked.position
        from (
          select guest_id, from_date,
            row_number() over (partition by guest_id order by from_date) - 1 as position
          from leg
        ) ranked
        where (leg.guest_id, leg.from_date) = (ranked.guest_id, ranked.from_date);
        alter table leg drop constraint leg_pkey, add primary key (guest_id, position);
        alter table leg
          alter column from_date drop not null,
          add constraint is_dated_or_a_journey check (
            num_nonnulls(departs, arrives, minutes_before, minutes_after)
              = case when from_date is null then 4 else 0 end)
        """,
    ).block_rollback(),

    // This brings the check in "guard_start" up to date.
    db.step(
      "guard_start_on_journeys",
      """
        -- It's the occurrence with the offset that was given, or else the last occurrence, or the
        -- last skip, or the calendar's last minute.
        create function arrival_at(at_place bigint, arrives text) returns timestamptz
        language plpgsql stable as $$
        declare
          reading timestamptz;
          given interval := nullif(substr(arrives, 17), '')::interval;
        begin
          -- Postgres can't read the year 0, which is before any booking.
          if arrives like '0000%' then return '-infinity'; end if;
          reading := left(arrives, 16)::timestamp at time zone 'UTC';
          return (
            with setting (since, ahead) as (
              select timestamptz '-infinity', first_offset::interval from place where id = at_place
              union all
              select at, new_offset::interval from clock_change where place_id = at_place
            ), period as (
              select since, ahead,
                reading - ahead >= since and reading - ahead
                  < lead(since, 1, timestamptz '9999-01-01T00:00Z') over in_order as shows_it,
                reading - ahead < since and reading - lag(ahead) over in_order >= since as skips_it
              from setting window in_order as (order by since)
            )
            select coalesce(
              max(reading - ahead) filter (where shows_it and ahead = given),
              max(reading - ahead) filter (where shows_it),
              max(since) filter (where skips_it),
              timestamptz '9998-12-31T23:59Z')
            from period);
        end $$;

        -- An offset is under a day, so no leg of a later date than `latest` has arrived or begun.
        create or replace function place_of_guest(guest bigint, moment timestamptz) returns bigint
        language plpgsql stable as $$
        declare
          trip leg;
          latest date := (moment at time zone 'UTC')::date + 1;
        begin
          for trip in select * from leg
            where guest_id = guest and (from_date <= latest
              or left(arrives, 10) collate "C" <= (select to_char(latest::timestamp, 'YYYY-MM-DD')))
            order by position desc
          loop
            if trip.arrives is not null then
              if arrival_at(trip.place_id, trip.arrives) <= moment then return trip.place_id; end if;
              continue;
            end if;

            -- A leg has begun if its place's clock shows its date, or did before it was set back.
            if local_at(trip.place_id, moment) >= trip.from_date then return trip.place_id; end if;
            perform from clock_change
            where place_id = trip.place_id and at <= moment
              and at > (trip.from_date - 1)::timestamp at time zone 'UTC'
              and local_at(trip.place_id, at - interval '1 minute') >= trip.from_date;
            if found then return trip.place_id; end if;
          end loop;
          return (select home_place_id from itinerary where guest_id = guest);
        end $$
        """,
    ),
    db.step("add_lost_start", "alter table booking add column lost_start timestamptz"),
    db.step(
      "add_held_starts",
      """
        alter table booking add column held_starts timestamptz[] not null default '\{}';
        create index booking_to_clarify on booking ((held_starts[1])) where status = 'repeated_time'
        """,
    ),

    // This build ignores that token, but going back to an older one would revive it.
    db.step("clear_admin_token", "update account set token_hash = null where id = 1").ignorable(),
  ]
}
