#!/usr/bin/env python3
"""Reads a full page of the longest interviews from the built server, each with a clash in every minute."""
from harness import START, add_guest, insert_bookings, server, sql, timed

PAGE, MINUTES = 100, 720
TITLE, NAME = "🎙" * 200, "🎙" * 100


def fill_airtime(guest, minutes):
    """Adds bookings end to end, whatever is there already. Making them clash by requests would take minutes."""
    insert_bookings(guest, PAGE * MINUTES // minutes, START, minutes, apart=minutes, title=TITLE)


def clash_ids(booking):
    return [other["id"] for other in booking["clashes_with"]]


def read_most_clashes():
    long, short = add_guest(1), add_guest(1)
    fill_airtime(long, MINUTES)
    fill_airtime(short, 1)
    sql(f"update account set name = '{NAME}'; analyze account, booking")

    page = timed("a page of the longest", "GET", f"/bookings?guest_id={long}")["items"]
    assert [clash_ids(booking) for booking in page] == [
        [PAGE + n * MINUTES + minute + 1 for minute in range(MINUTES)] for n in range(PAGE)
    ]
    assert timed("one of the longest", "GET", "/bookings/1") == page[0]
    page = timed("a page of the shortest", "GET", f"/bookings?disturbed=true&guest_id={short}")["items"]
    assert [clash_ids(booking) for booking in page] == [[1]] * PAGE


with server():
    read_most_clashes()
