#!/usr/bin/env python3
"""Fills a month with the longest interviews, and has each one's time occur as often as a place allows."""
from datetime import timedelta
from harness import START, add_guest, add_place, call, rules, server, timed

COUNT = 62


def stuck_clock(name, since):
    """It's set back a minute every minute, so it shows the same time 1,001 times."""
    changes = [(since + timedelta(minutes=n), f"-{n // 60:02}:{n % 60:02}") for n in range(1, 1001)]
    return rules(name, changes=changes)


def booking(guest, start):
    return {"title": "t", "guest_id": guest, "anchor": "guest", "time": f"{start:%FT%H:%M}", "minutes": 720}


def run():
    starts = {}
    for n in range(COUNT):
        home = add_place(rules(f"Home {n}"))
        starts[home] = START + timedelta(hours=12 * n)
        call("POST", "/bookings", booking(add_guest(home), starts[home]), 201)

    for home, start in starts.items():
        assert len(call("PUT", f"/places/{home}", stuck_clock(f"Stuck {home}", start))["changed_bookings"]) == 1

    month = f"/bookings?disturbed=true&from={START:%FT%T}Z&until={START:%Y}-02-01T00:00:00Z"
    assert [item["status"] for item in timed("the month's bookings", "GET", month)["items"]] == ["repeated_time"] * COUNT

    other = add_guest(1)
    search = f"/guests/{other}/slots?from={START:%F}&to={START:%Y}-01-31&step=1&minutes=1"
    assert timed("slots among the holds", "GET", search)["slots"] == []

    free = max(starts.values()) + timedelta(minutes=1000 + 720)
    early = booking(other, free - timedelta(minutes=1))
    assert timed("a booking in the last held minute", "POST", "/bookings", early, 409)["code"] == "airtime_taken"
    call("POST", "/bookings", booking(other, free), 201)
    timed("clarifying the last", "PUT", f"/bookings/{COUNT}/time",
          {"anchor": "guest", "time": f"{max(starts.values()):%FT%H:%M}-16:40"})
    timed("canceling the first", "POST", "/bookings/1/cancel")
    assert len(call("GET", search)["slots"]) == 720


with server():
    run()
