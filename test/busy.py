#!/usr/bin/env python3
"""Changes the studio's clock under a full schedule, while every other kind of write keeps arriving.

A scene can't show this, since its statements take no time.
"""
import concurrent.futures, itertools, threading
from datetime import timedelta
from harness import START, add_guest, add_place, always_free, call, insert_bookings, rules, server, sql, timed

# Retiming these has to take over 2 seconds, or the library would pause the other writes by itself.
BOOKINGS = 20_000


def fill_schedule():
    """Each guest has ten bookings. Making them by requests would take over a minute."""
    sql(f"""
        insert into account (name, role) select 'guest', 'guest' from generate_series(1, {BOOKINGS // 10});
        insert into itinerary select id, 1 from account where role = 'guest';
        """)
    insert_bookings("2 + n / 10", BOOKINGS, START + timedelta(days=366), minutes=30, apart=60, is_outside_hours=True)
    sql("analyze account, itinerary, booking")


def other_writes():
    """Returns a function for each kind of write. Each call of one has something new to save."""
    home = add_place(rules("Home"))
    guest = add_guest(home)
    slots = itertools.count()

    def free_time():
        return {"anchor": "guest", "time": f"{START + timedelta(minutes=next(slots)):%FT%H:%M}"}

    def book():
        return call("POST", "/bookings", {"title": "t", "guest_id": guest, "minutes": 1, **free_time()}, 201)["id"]

    def move(booking):
        return call("PUT", f"/bookings/{booking}/time", free_time())

    def tell(booking):
        call("POST", f"/bookings/{booking['id']}/told", {"party": "guest", "time": booking["guest_time"]}, 204)

    moving, to_cancel, to_tell = book(), [book() for _ in range(150)], [move(book()) for _ in range(150)]
    return [
        book,
        lambda: move(moving),
        lambda: call("POST", f"/bookings/{to_cancel.pop()}/cancel"),
        lambda: tell(to_tell.pop()),
        lambda: call("PUT", f"/guests/{guest}/itinerary", {"home_place_id": home, "legs": []}),
        lambda: call("PUT", f"/guests/{guest}/hours", always_free()),
        lambda: call("PUT", f"/places/{home}", rules("Home")),
    ]


def run():
    fill_schedule()
    writes, done = other_writes(), threading.Event()

    def repeat(write):
        while not done.wait(0.5):
            write()

    with concurrent.futures.ThreadPoolExecutor(len(writes)) as pool:
        others = [pool.submit(repeat, write) for write in writes]
        try:
            for offset in ["+01:00", "+02:00"]:
                changed = timed("a change at the studio", "PUT", "/places/1", rules("Studio", offset))
                assert changed["changed_bookings"][:BOOKINGS] == list(range(1, BOOKINGS + 1))
        finally:
            done.set()

        # None of the others was refused, and none missed a change.
        for other in others:
            other.result()

    assert sql("""
        select count(*) from booking
        where studio_time::timestamp <> starts_at at time zone 'UTC' + interval '2 hours'
        """) == "0"


with server():
    run()
