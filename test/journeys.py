#!/usr/bin/env python3
"""Sends the built server the costliest itinerary of journeys that it allows."""
from datetime import timedelta
from harness import MOST_WINDOWS, START, add_guest, add_place, call, rules, server, sql, timed


def take_most_journeys():
    """500 journeys fill one day, each to a place that changes its clock 1,000 times on that day."""
    day = START.replace(year=START.year + 200)
    places = [add_place(rules(f"Airport {n}")) for n in range(500)]
    sql(f"""
        insert into clock_change
        select id, timestamptz '{day}Z' + n * interval '1 minute', '+00:00'
        from unnest(array{places}) id, generate_series(1, 1000) n
        """)

    def minute(n):
        return f"{day + timedelta(minutes=n):%FT%H:%M}+00:00"

    airports = {"minutes_before": 720, "minutes_after": 720}
    legs = [{"departs": minute(2 * n + 1), "arrives": minute(2 * n + 2), "place_id": id, **airports} for n, id in enumerate(places)]
    guest = add_guest(places[0], windows=MOST_WINDOWS)
    timed("the most journeys", "PUT", f"/guests/{guest}/itinerary", {"home_place_id": places[0], "legs": legs})

    def use_them(label, free_from, booked):
        assert timed(f"a time {label}", "GET", f"/guests/{guest}/time?at={day:%F}T00:00:00Z")["local"] == minute(0)
        search = f"/guests/{guest}/slots?from={day:%F}&to={day:%Y}-01-31&step=1&minutes=720"
        assert len(timed(f"a month of slots {label}", "GET", search)["slots"]) == 31 * 24 * 60 - free_from

        # To find that the guest is still at home, the database has to work out every arrival.
        booking = {"title": "t", "guest_id": guest, "anchor": "guest", "minutes": 1}
        timed(f"a booking {label}", "POST", "/bookings", {**booking, "time": minute(booked)}, 201)
        assert call("POST", "/bookings", {**booking, "time": minute(-719)}, 409)["code"] == "in_transit"

    use_them("around them", free_from=1000 + 720, booked=-720)
    sql(f"update clock_change set new_offset = '+20:00' where place_id = any(array{places})")
    use_them("once they're all skipped", free_from=1 + 720, booked=-721)


with server():
    take_most_journeys()
