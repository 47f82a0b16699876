"""What the scripts share: running the built server, calling it as the administrator, and filling it with data."""
import contextlib, http.client, json, os, subprocess, time
from datetime import datetime

ADMIN = "the-token-for-this-script"
DAYS = "monday tuesday wednesday thursday friday saturday sunday".split()
MOST_WINDOWS = 100

# The scripts run on the real clock, so their schedules begin well ahead of it.
START = datetime(datetime.now().year + 2, 1, 1)


def call(method, path, body=None, status=200):
    connection = http.client.HTTPConnection("127.0.0.1", int(os.environ["PORT"]), timeout=120)
    headers = {"authorization": f"Bearer {ADMIN}", "content-type": "application/json"}
    connection.request(method, path, None if body is None else json.dumps(body), headers)
    reply = connection.getresponse()
    text = reply.read()
    connection.close()
    assert reply.status == status, (method, path, reply.status, text[:300])
    return json.loads(text) if text else None


def timed(label, *request):
    began = time.monotonic()
    reply = call(*request)
    print(f"{label}: {time.monotonic() - began:.2f} s", flush=True)
    return reply


def sql(statements):
    """Runs these on the server's database, for rows that are too many to add by requests."""
    command = ["psql", "--no-psqlrc", "-qAt", "-d", os.environ["DATABASE_URL"], "-c", statements]
    return subprocess.run(command, check=True, stdout=subprocess.PIPE, text=True).stdout.strip()


def wait_until_up():
    for _ in range(600):
        try:
            return call("GET", "/places")
        except ConnectionError:
            time.sleep(0.1)
    raise SystemExit("the server didn't start")


@contextlib.contextmanager
def server():
    with open("server.log", "w") as log:
        process = subprocess.Popen([os.environ["PROGRAM"]], env={**os.environ, "ADMIN_TOKEN": ADMIN}, stderr=log)
        try:
            wait_until_up()
            yield
        finally:
            process.terminate()
            process.wait()


def rules(name, offset="+00:00", changes=()):
    """Returns the body that describes a place. Each change is a time in UTC and an offset."""
    return {"name": name, "first_offset": offset, "changes": [{"at": f"{at:%FT%T}Z", "offset": to} for at, to in changes]}


def add_place(body):
    return call("POST", "/places", body, 201)["id"]


def always_free(windows=7):
    """Returns hours that cover the week, but only by their last seven windows."""
    padding = [{"day": "monday", "from": "00:00", "until": "00:01"}] * (windows - 7)
    return {"hours": padding + [{"day": day, "from": "00:00", "until": "24:00"} for day in DAYS]}


def add_guest(home_place_id, legs=(), windows=7):
    """Adds a guest who's always free, and returns their id."""
    guest = call("POST", "/accounts", {"name": "guest", "role": "guest"}, 201)["id"]
    call("PUT", f"/guests/{guest}/itinerary", {"home_place_id": home_place_id, "legs": legs})
    call("PUT", f"/guests/{guest}/hours", always_free(windows))
    return guest


def insert_bookings(guest, count, first, minutes, apart, title="t", offset="+00:00", is_outside_hours=False):
    """Adds bookings on the studio's clock, `apart` minutes from each other, without checking their airtime.

    `guest` is an id, or SQL that works one out from the booking's number `n`, which counts from 0.
    `first` is in UTC, and `offset` is that of both the studio and the guest.
    """
    sql(f"""
        insert into booking (title, guest_id, producer_id, anchor, anchor_time, minutes, status, starts_at,
          studio_time, guest_time, is_outside_hours, producer_told, guest_told, must_tell_producer, must_tell_guest)
        select '{title}', {guest}, 1, 'studio', shown, {minutes}, 'scheduled', at at time zone 'UTC',
          shown, shown, {is_outside_hours}, shown, shown, false, false
        from generate_series(0, {count - 1}) n,
          lateral (select timestamp '{first}' + n * interval '{apart} minutes') start (at),
          to_char(at + interval '{offset}', 'YYYY-MM-DD"T"HH24:MI') shown
        """)
