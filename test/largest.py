#!/usr/bin/env python3
"""Sends the built server the largest requests that it allows, and retimes a full schedule.

BOOKINGS sets how many bookings there are.
"""
import os, time
from datetime import datetime, timedelta, timezone
from harness import MOST_WINDOWS, START, add_guest, add_place, always_free, call, insert_bookings, rules, server, sql, timed

BOOKINGS = int(os.environ.get("BOOKINGS", 1500))


def place(name, hours, count=1000):
    """Its clock is set every day, though always to the same offset."""
    offset = f"{hours:+03}:00"
    return rules(name, offset, [(START + timedelta(days=n), offset) for n in range(count)])


def itinerary(places, count=500, start=START):
    legs = [{"from": f"{start + timedelta(days=n):%F}", "place_id": places[n % len(places)]} for n in range(count)]
    return {"home_place_id": places[0], "legs": legs}


def add_traveler(places, legs):
    return add_guest(**itinerary(places, legs), windows=MOST_WINDOWS)


def count_pages(path):
    total, after = 0, ""
    while after is not None:
        page = call("GET", f"{path}after={after}")
        total, after = total + len(page["items"]), page.get("next")
    return total


def refuse_one_too_many(places, busiest):
    call("PUT", "/places/1", place("Studio", 0, 1001), 400)
    call("PUT", f"/guests/{busiest}/itinerary", itinerary(places, 501), 400)
    call("PUT", f"/guests/{busiest}/hours", always_free(MOST_WINDOWS + 1), 400)


def january_slots(guest, minutes):
    return f"/guests/{guest}/slots?from={START:%F}&to={START:%Y}-01-31&step=1&minutes={minutes}"


def search_empty_month(busiest):
    assert len(timed("a month of slots", "GET", january_slots(busiest, 720))["slots"]) == 31 * 24 * 60


def fill_schedule(places, busiest):
    """One booking in 50 is the busiest guest's, and each other guest has about ten."""
    guests = [add_traveler(places[:3], 4) for _ in range(BOOKINGS // 10)]

    def book(n):
        guest = guests[n % len(guests)] if n % 50 else busiest
        booking = {"title": "é" * 200, "guest_id": guest, "anchor": "studio", "minutes": 60}
        call("POST", "/bookings", {**booking, "time": f"{START + timedelta(hours=n):%FT%H:%M}"}, 201)

    began = time.monotonic()
    for n in range(BOOKINGS):
        book(n)
    print(f"{BOOKINGS} bookings: {time.monotonic() - began:.2f} s", flush=True)
    assert timed("a full month", "GET", january_slots(busiest, 1))["slots"] == []


def retime_schedule_and_undo(places, busiest):
    changed = timed("a change at the studio", "PUT", "/places/1", place("Studio", 1))
    assert len(changed["changed_bookings"]) == BOOKINGS
    timed("a change abroad", "PUT", f"/places/{places[0]}", place("Place 0", -10))
    timed("a change of plans", "PUT", f"/guests/{busiest}/itinerary", itinerary(places[::-1]))
    timed("a page of notices", "GET", "/notices")
    timed("a page of disturbed bookings", "GET", "/bookings?disturbed=true")

    call("PUT", f"/guests/{busiest}/itinerary", itinerary(places))
    call("PUT", f"/places/{places[0]}", place("Place 0", -11))
    assert count_pages("/notices?") == count_pages("/bookings?disturbed=true&") == BOOKINGS
    call("PUT", "/places/1", place("Studio", 0))
    assert timed("a search that finds nothing disturbed", "GET", "/bookings?disturbed=true")["items"] == []
    assert count_pages("/notices?") == 0


def book_along_longest_itinerary(busiest):
    """The database works out a guest's clock for itself, and has to agree."""
    day = START + timedelta(hours=BOOKINGS, days=2)
    search = f"/guests/{busiest}/slots?from={day:%F}&to={day + timedelta(days=29):%F}&step=1440&minutes=720"
    slots = call("GET", search)["slots"]
    assert len(slots) == 30
    for slot in slots:
        booking = {"title": "t", "guest_id": busiest, "anchor": "guest", "time": slot["guest_time"], "minutes": 720}
        assert call("POST", "/bookings", booking, 201)["starts_at"] == slot["starts_at"]


def visit_most_changes():
    """Each of 500 legs is to a place whose 1,000 changes all come while the guest is there."""
    first_day = START.replace(year=START.year + 100)
    places = [add_place(rules(f"Stop {n}")) for n in range(500)]
    sql(f"""
        insert into clock_change
        select id, timestamptz '{first_day}Z' + (day - 1) * interval '24 hours' + n * interval '1 minute', '+00:00'
        from unnest(array{places}) with ordinality place (id, day), generate_series(1, 1000) n
        """)
    guest = add_traveler(places, 0)
    timed("a trip with the most changes", "PUT", f"/guests/{guest}/itinerary", itinerary(places, start=first_day))

    noon = f"{first_day + timedelta(days=499):%F}T12:00"
    assert timed("a time on that trip", "GET", f"/guests/{guest}/time?local={noon}")["at"] == f"{noon}:00Z"
    booking = {"title": "t", "guest_id": guest, "anchor": "guest", "time": noon, "minutes": 720}
    assert timed("a booking on that trip", "POST", "/bookings", booking, 201)["starts_at"] == f"{noon}:00Z"


def doubt_most_bookings():
    """The longest step back that a clock can take catches nearly two days of one-minute interviews."""
    count = 47 * 60
    guest = add_traveler([1], 0)
    call("PUT", "/places/1", rules("Studio", "+23:59"))
    last_minute = datetime.now(timezone.utc).replace(second=0, microsecond=0, tzinfo=None) - timedelta(minutes=1)
    insert_bookings(guest, count, last_minute, minutes=1, apart=-1, offset="+23:59")
    timed("a change that's entered late", "PUT", "/places/1", rules("Studio", "-23:59"))
    in_doubt = f"/bookings?disturbed=true&guest_id={guest}&"
    assert count_pages(in_doubt) == count

    # Confirming that one of them aired frees just its minute.
    booking = call("GET", in_doubt)["items"][-1]
    date = booking["anchor_time"][:10]
    search = f"/guests/{guest}/slots?from={date}&to={date}&step=1&minutes=1"
    before = timed("slots among the doubts", "GET", search)["slots"]
    timed("a booking that aired", "POST", f"/bookings/{booking['id']}/aired")
    assert [slot["starts_at"] for slot in call("GET", search)["slots"] if slot not in before] == [booking["may_start_at"]]


def run():
    """Each check begins with what those before it left."""
    call("PUT", "/places/1", place("Studio", 0))
    places = [add_place(place(f"Place {n}", n % 24 - 11)) for n in range(50)]
    busiest = add_traveler(places, 500)

    refuse_one_too_many(places, busiest)
    search_empty_month(busiest)
    fill_schedule(places, busiest)
    retime_schedule_and_undo(places, busiest)
    book_along_longest_itinerary(busiest)
    visit_most_changes()
    doubt_most_bookings()


with server():
    run()
