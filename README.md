# Guests Across Changing Clocks

This is an HTTP service that books radio interviews with guests who travel. Places change their clocks on
different dates, and sometimes change their rules after an interview has been booked. The service works out
when each interview is, for the studio and for the guest, and lists who has to be told a new time.

An administrator keeps each place's clock rules, which say its offset from UTC and when that changes. Guests
supply their itineraries and the hours that they're free each week. Producers book airtime, and choose whether
each booking goes by the studio's clock or the guest's. That clock is the booking's **anchor**. When a rule or
an itinerary changes, the booking keeps its time on its anchor clock, so its time on the other clock may move.

## Running it
The service keeps its data in Postgres, so version 14 or later has to be installed. These commands build it and
serve http://127.0.0.1:8080 on a development database. The last one waits until the server is up.

```sh
stet build
export ADMIN_TOKEN=$(openssl rand -hex 16)
kit/bin/with-database tmp/main &
curl -s -o /dev/null --retry 30 --retry-delay 1 --retry-connrefused 127.0.0.1:8080/healthz
```

## Book a guest, change a clock rule, and see who has to be told
Run this example in the same shell, on an empty database. It uses the administrator's token, which can play
every part. The replies that matter are shown, with line breaks added.

**1. Set up two places and a guest.** Place 1 is always the studio's. New York becomes place 2, and Gia becomes
account 2. She lives in London, is in New York from March 15, and is free on Monday mornings.

```sh
api() { curl -sS -X "$1" "127.0.0.1:8080$2" -H "Authorization: Bearer $ADMIN_TOKEN" \
  -H content-type:application/json -d "${3-}"; echo; }

api PUT /places/1 '{"name": "London", "first_offset": "+00:00", "changes": [
  {"at": "2030-03-31T01:00:00Z", "offset": "+01:00"}, {"at": "2030-10-27T01:00:00Z", "offset": "+00:00"}]}'
api POST /places '{"name": "New York", "first_offset": "-05:00", "changes": [
  {"at": "2030-03-10T07:00:00Z", "offset": "-04:00"}]}'
api POST /accounts '{"name": "Gia", "role": "guest"}'
api PUT /guests/2/itinerary '{"home_place_id": 1, "legs": [{"from": "2030-03-15", "place_id": 2}]}'
api PUT /guests/2/hours '{"hours": [{"day": "monday", "from": "09:00", "until": "11:00"}]}'
```

**2. Find a time that suits her.**

```sh
api GET '/guests/2/slots?from=2030-03-18&to=2030-03-18&minutes=30&step=60'
```
```json
{"slots": [
  {"starts_at": "2030-03-18T13:00:00Z", "studio_time": "2030-03-18T13:00", "guest_time": "2030-03-18T09:00"},
  {"starts_at": "2030-03-18T14:00:00Z", "studio_time": "2030-03-18T14:00", "guest_time": "2030-03-18T10:00"}]}
```

**3. Book her for 09:00 on her own clock,** which is 13:00 in the studio.

```sh
api POST /bookings '{"title": "Tides", "guest_id": 2, "anchor": "guest", "time": "2030-03-18T09:00", "minutes": 30}'
```
```json
{"id": 1, "title": "Tides", "guest_id": 2, "producer_id": 1,
 "anchor": "guest", "anchor_time": "2030-03-18T09:00", "minutes": 30, "status": "scheduled",
 "starts_at": "2030-03-18T13:00:00Z", "studio_time": "2030-03-18T13:00", "guest_time": "2030-03-18T09:00",
 "is_outside_hours": false, "is_in_transit": false, "may_start_at": null, "has_clash": false, "clashes_with": [],
 "must_tell_producer": false, "must_tell_guest": false}
```

**4. Change a clock rule.** New York drops summer time, and the reply says which bookings that has changed.

```sh
api PUT /places/2 '{"name": "New York", "first_offset": "-05:00", "changes": []}'
```
```json
{"changed_bookings": [1]}
```

**5. See who has to be told.** It's still 09:00 for Gia, so she isn't listed. Her producer, who is the
administrator here, was told 13:00 and now has to be in the studio at 14:00.

```sh
api GET /notices
```
```json
{"items": [{"booking_id": 1, "title": "Tides", "anchor_time": "2030-03-18T09:00", "status": "scheduled",
  "party": "producer", "account_id": 1, "name": "admin", "told": "2030-03-18T13:00", "new_time": "2030-03-18T14:00"}]}
```

**6. Record that they've been told,** and the list is empty again.

```sh
api POST /bookings/1/told '{"party": "producer", "time": "2030-03-18T14:00"}'
api GET /notices
```
```json
{"items": []}
```

## The details

### Local times
An instant is written as in RFC 3339. A local time is written as `2030-10-27T01:30`. If the clock shows that time
twice, you have to **clarify** it by adding its offset, as in `2030-10-27T01:30+01:00`. In a query, write `+` as `%2B`.
A time that's refused gets 422 with the `code` `skipped_time`, `repeated_time` or `wrong_offset`, and the `choices`
that could have been meant.

```sh
api GET '/places/1/time?local=2030-10-27T01:30'
```
```json
{"error": "that time occurs more than once, so add its offset", "code": "repeated_time",
 "choices": ["2030-10-27T01:30+01:00", "2030-10-27T01:30+00:00"]}
```

### Itineraries and journeys
An itinerary has a home and a list of legs. A leg has a `place_id`, and either the date `from` or the times `departs`
and `arrives`. A leg with those times is a **journey**. It departs on the clock of the previous leg's place, or of home,
and arrives on the clock of its own place. Both times are read as any local time is, and a refusal's `field` says which
was refused. A journey may add `minutes_before` and `minutes_after` for airports, from 0 to 720.

An itinerary with a journey is kept in the order given. It gets 422 `legs_out_of_order` if a journey doesn't arrive
after it departs, or if a leg departs or begins before the previous one has arrived or begun.

A guest is **in the air** from departure until arrival. They keep the old place's clock meanwhile, but only minutes on
the ground count as occurrences of a local time. An instant in the air is always shown with its offset, and that text
names it. Here Gia gives the times of her flight, and at 16:00 UTC she's still on London's clock.

```sh
api PUT /guests/2/itinerary '{"home_place_id": 1, "legs": [{"departs": "2030-03-15T11:00",
  "arrives": "2030-03-15T15:00", "place_id": 2, "minutes_before": 120, "minutes_after": 60}]}'
api GET '/guests/2/time?at=2030-03-15T16:00:00Z'
```
```json
{"at": "2030-03-15T16:00:00Z", "local": "2030-03-15T16:00+00:00"}
```

A guest is **in transit** from `minutes_before` departure until `minutes_after` arrival. An interview with any minute
there isn't offered, and booking it gets 409 `in_transit`, ahead of `outside_hours` and `airtime_taken`. If a change
leaves a booking there before it has begun, it has `is_in_transit` and keeps its airtime.

A journey keeps its local times when clock rules change, so its instants follow the rules. No change is refused for
this, so journeys have these limits:
- A journey's time that comes to be skipped counts as the instant of the skip.
- One that comes to occur twice, with no offset to choose by, takes whichever makes the journey longer.
- A journey that would arrive before it departs counts as departing when it arrives.
- If legs fall out of order, the clock follows the last in the list that has arrived or begun. Every journey's time in
  the air and in transit still counts.

**After a change of rules, an itinerary that's sent back as it was read can be refused.** It reads back with the times
and offsets that it was sent with, but it's checked against the new rules. A journey's time may now be skipped or
repeated, or have the wrong offset, or the legs may be out of order. The guest has to correct that before they can
change anything else in it.

### What a change does to bookings
When a place's rules, an itinerary or a guest's hours are replaced, the service **retimes** the bookings. That means
it works out each one's start again from its anchor time, unless it has begun or is canceled. The reply has the ids of
the `changed_bookings`. A change is never refused for its effect on bookings, and the service never picks a new
anchor time.

A booking's `status` is `scheduled` or `canceled`, or else says what a change did to its anchor time: `skipped_time`,
`repeated_time` or `time_passed`. Those three last until it's moved or canceled, or a later change mends it. Only a
scheduled booking has a start.

A `repeated_time` booking is waiting to be clarified, which its producer does by moving it. Until then it **holds** its
length of airtime from each occurrence of its anchor time on the ground. That airtime isn't offered, and any other
booking or move there gets 409 `airtime_taken`. A booking that's already there, or that a change puts there, stays, and
neither has a clash. Moving or canceling the waiting booking ends the hold. Each change works the hold out afresh, and
has the booking in `changed_bookings` if that differs.

### Changes that are entered late
A change can be entered once a booking has begun, and leave its anchor time naming one instant that's later than its
start. The service can't tell whether the interview aired at its start or will air then, so the booking is **in doubt**.
`may_start_at` has the later instant, and the doubt lasts until an interview from then would be over. That's so even if
the change is entered during that interview, but one that's entered once it would be over finds nothing.

A booking in doubt keeps its status and times, and gets no new notices. Its length of airtime from `may_start_at` isn't
offered or given to another booking, though one that's already there stays.

The doubt ends sooner if the booking is moved, canceled or confirmed as `aired`. One that's confirmed is never in doubt
again, unless it's been moved since. Each later change works the doubt out afresh, and has the booking in
`changed_bookings` if `may_start_at` changes.

### Interviews that are over
An interview is over from its start plus its length, unless it's in doubt. Moving or canceling it then gets 409
`already_over`, and changes nothing. That refusal comes after 404 and 403, and before any 422 or 409 for the new time.

### Telling people
A booking's two parties are its producer, who goes by the studio's clock, and its guest, who goes by their own. A party
has a **notice** while the last thing that they were told is wrong. It has the time that they were `told` and the
`new_time`, which is null unless the booking is scheduled. To clear it, send its `party`, and its `new_time` as `time`,
to `POST /bookings/:id/told`. That gets 409 `time_changed` if the time has changed since.

Each party is listed for a canceled booking, unless that's the last thing they were told. Clearing its notice, with a
null `time`, records that, and so does a producer's canceling their own booking.

**Send the notice's `status` too,** to get 409 `time_changed` if that has changed. Without it, someone who only heard
that the booking has no time for now can be counted as told of a cancellation that came later.

**After a 409 `time_changed`, tell the person again, even if no notice is left.** The time or status that they were just
given is wrong. If the change was undone their notice has gone, so that refusal is your only warning.

### Finding the bookings that need attention
Two bookings **clash** if a change has left them overlapping. A booking's `clashes_with` lists those that it overlaps, by
start and then id, even if a filter or a page leaves them out. Each has its `id`, `title`, `guest_name`, `producer_name`,
`starts_at` and `minutes`. Bookings that only touch don't clash, nor does one with no start, and `may_start_at` plays no
part. A guest's list has only their own bookings, so it can be empty while `has_clash` is true.

`GET /bookings?disturbed=true` lists the **disturbed** bookings. A booking is disturbed if any of these is so:
- Its status is `skipped_time`, `repeated_time` or `time_passed`.
- Someone has yet to be told.
- It's in doubt.
- It isn't over, and it has `has_clash`, `is_outside_hours` or `is_in_transit`.

The filters `from` and `until` go by a booking's start, and leave out one that has none. But with `disturbed=true`, that
one goes by the start that it last had, even if it's canceled, and still comes last.

### Routes
Send `Authorization: Bearer TOKEN` with each request. An administrator may call every route. A list has `items`, up to a
`limit` of 100, and if there are more it has a `next` to pass as `after`.

| Route | Who else | What it does |
|-|-|-|
| `POST /accounts` | | Adds a `guest`, a `producer` or an `admin` |
| `POST /accounts/:id/token` | | Gives an account a new token, and ends its last. Account 1 gets 409 `token_is_setting` |
| `POST /places`, `PUT /places/:id` | | Adds a place, or replaces its name and rules |
| `GET /places`, `GET /places/:id` | Everyone | Lists the places, or shows one's rules |
| `GET /places/:id/time` | Everyone | Converts `?at=INSTANT` or `?local=TIME` to both |
| `GET /guests` | Producers | Lists the guests |
| `PUT /guests/:id/itinerary`, `…/hours` | That guest | Replaces their travels or their weekly hours |
| `GET /guests/:id/itinerary`, `…/hours`, `…/time` | That guest, producers | Shows those, or converts on the guest's clock |
| `GET /guests/:id/slots` | Producers | Lists workable starts for `minutes`, on the studio's dates `from` to `to`, at each `step` (15) minutes from its midnight |
| `POST /bookings` | Producers | Books airtime, with `anchor` as `studio` or `guest` |
| `GET /bookings`, `GET /bookings/:id` | Producers, its guest | Shows bookings by start. Filter by `guest_id`, the instants `from` and `until`, or `disturbed=true` |
| `PUT /bookings/:id/time` | Its producer | Moves or clarifies it, given `anchor` and `time` |
| `POST /bookings/:id/cancel` | Its producer | Cancels it |
| `POST /bookings/:id/aired` | Its producer | Confirms that a booking in doubt did air. Any other gets 409 `not_in_doubt` |
| `GET /notices` | Producers, a guest for their own | Lists each person to tell, with the time they were `told` and the `new_time`, on their own clock |
| `POST /bookings/:id/told` | Its producer, its guest for their own | Clears a notice, given its `party`, `time` and `status` |

### Retries
A write that's repeated with the same `idempotency-key` header is done once, and gets its first reply. But a repeat of
`aired` shows the booking as it is now.

**A retry after an upgrade, or of a huge change, can get an old reply or 409 `already_done`.** An older build's reply may
lack newer fields, and a reply of over 1 MiB isn't kept. Either way the write was done once, so read the bookings to see
how they stand.

### Looking after the server
`DATABASE_URL` names a database of your own, and `HOST` and `PORT` say where to listen.

`ADMIN_TOKEN` is account 1's only token. To replace it, set it to a new value and restart every copy of the server.
**If it has leaked, also give every other account a new token,** including any that you didn't add, since whoever had it
could hand those out.

**Accounts have no limit on requests.** Writes take turns, so one account that floods them slows everyone's.
An administrator can stop it by giving it a new token.

**Nothing retimes the bookings if clock rules or an itinerary are edited by hand in SQL.** They stay at their old starts,
and nobody gets a notice. To mend them, send the place's rules again with `PUT /places/:id`. Sending the studio's rules
retimes every guest's bookings.

**Stop any older build before you start this one,** or it could give away airtime that this one holds. A build from before
journeys can't use the database once that's been migrated. A booking that an older build left waiting to be clarified
holds nothing until it's next retimed, so send the studio's rules again after upgrading. A disturbed booking that lost
its start under an older build passes any `from` and `until`.

### Large requests
NOTES.md has the limits on sizes, and the scripts in test/ try the largest requests.
- test/largest.py retimes a full schedule, and test/busy.py does so among other writes. One change retimed 40,000 bookings
  in about 8 seconds, and 100,000 in 21. Other writes wait meanwhile. A request gets 30 seconds, after which the change is
  rolled back.
- test/journeys.py gives a guest 500 journeys, each to a place that has 1,000 changes. A request about them takes up to 2 seconds.
- test/clashes.py reads a page with 72,000 clashes and the longest names, in about a second and 400 MB of memory. No list of
  clashes is cut short, so a page that needs over 1 GiB gets 507, and has to be read with a smaller `limit`. That took 300,000
  such clashes, and 150,000 fit.
- test/holds.py searches a month of the longest interviews, each with a time that occurs 1,001 times, in under a second.

## What's proved, and what's only tested
The rules about time are proved: converting it, choosing workable airtime, retiming a booking, and deciding who has to be
told. The SQL that loads and lists the data is only tested, and so is who may see or change what.

`stet prove` checks the proofs, and `stet test --scripts` runs the tests. The scripts in test/ need Python 3 and `psql`.
The numbers below are those of the rules in NOTES.md.

### Proved
These hold for all clocks and times.
- A clock has the offset of its latest change, and a guest's clock follows their itinerary.
- A journey's instants keep to the limits above, whatever the rules are. A guest is in the air, or in transit, exactly when one of
  their journeys says so, and is never in the air without being in transit.
- An itinerary with a journey is refused unless each time names one instant and the legs are in order, so no two journeys overlap.
  The check itself is proved. That it's run on the legs that were sent is only tested.
- (1) A local time is converted or booked only if it names one instant. One that doesn't exist is refused, and one that
  occurs twice on the ground needs the offset of one occurrence. An instant in the air is only named with its offset.
  A booking keeps that offset only if it needed it.
- (1) If a booking's anchor time comes to occur twice, retiming never picks an occurrence that wasn't chosen. The booking gets
  `skipped_time`, `repeated_time` or `time_passed` exactly when that's what happened to its time.
- (2) Replacing a place's rules, an itinerary or hours is always followed by retiming. A retimed booking keeps its anchor, anchor
  time and length. If it hasn't begun and is left scheduled, it starts when the anchor clock shows that time. One that's canceled
  is left as it was, and one that has begun keeps its status, times and notices.
- (7) Retiming leaves a booking in doubt exactly when it has begun, isn't canceled or confirmed as aired, and its anchor time means
  one instant that's later than its start, from which an interview wouldn't be over. Moving, canceling or confirming it ends the
  doubt, and only one that's in doubt can be confirmed. Holding its airtime, and showing `may_start_at` meanwhile, are only tested.
- (7) Retiming gives a `repeated_time` booking a hold at exactly its time's occurrences on the ground, and gives no other booking
  one. Moving or canceling it ends the hold. Keeping other bookings out of that airtime is only tested.
- (3) An instant converted to local time with its offset, and back, is the same minute, even in the air. An instant, a local
  time and an offset each read back exactly from their text.
- (4) When a booking is made, moved, or retimed before it begins, its producer or guest has to be told exactly when the time they
  last heard, with any offset, is wrong. The new time for them names the real start. If a change leaves it with no time, those
  who last heard a time have to be told.
- (4) Canceling a booking means that each party has to be told, unless the last they heard was that it's canceled, or
  they're the producer who canceled it.
- (4) A notice is only cleared by giving the booking's current time. If a status is given too, it has to be the current one.
- (5, 8) A booking or a move is saved with the anchor and the time in its request. That time is workable exactly when it's still
  to come, and each minute of the interview is in the guest's hours, isn't in transit and isn't taken. No other time is granted.
- (5, 8) A search gives exactly the workable starts, on the studio's dates and steps that were asked for.
  They're in order, and both times of each slot name its start.
- (8) Retiming gives a scheduled booking that hasn't begun `is_in_transit` exactly when one of its minutes is in transit.
  Listing it as disturbed is only tested.
- (10) A booking that loses its start, to retiming or a cancellation, keeps the last that it had. Filtering by that is only tested.
- (11) No route saves new terms, a new status or new times for a booking that was already over, and not in doubt, when the route
  read the clock. That the refusal is 409 `already_over`, and that no other booking gets it, are only tested.
- A route only writes clocks, hours or bookings once it has waited for its turn. That this lets a long change
  finish on a busy server is only tested, by test/busy.py.

### Where the proofs stop
The proofs don't see what the database does. They trust that the right clocks, hours and bookings were
loaded, so finding the airtime that's taken, and the bookings that a change affects, is only tested. They follow a booking as far
as the record that's saved, but don't show that rules, itineraries and hours are saved as they were sent. Nor do they show that a
route accepts every good request. The compiler checks that only the routes listed in src/main.stet write clocks, hours or
bookings, as long as src/access.stet offers no new way in.

### Checked by the database
The database enforces these, whoever writes to it.
- (2) A transaction that changes a place's rules or an itinerary alters no booking's anchor, anchor time or length.
- (2) Any other transaction that writes a booking's times leaves it starting when its anchor clock shows its anchor time.
  For this the database works out the clocks by itself.
- A scheduled booking has all of its times, and the one on its anchor clock is its anchor time.

### Only tested
Examples, races, injected faults and a plain model of the whole server test these.
- A time's text has the documented form, other text is refused, and a refusal has the right `choices` and `field`.
- Only the documented mixtures of fields make a leg, and rules, hours and legs are saved and loaded as they were sent.
- `changed_bookings` has the right ids.
- The SQL loads the right clocks, finds nearby bookings and those to retime, and makes the lists, including that of notices.
- (9) The right bookings clash, and `clashes_with` shows them as documented.
- Requests that overlap keep to the rules.
- Only an account's latest token works, and only `ADMIN_TOKEN` works for account 1.
- (6) Each route admits only the callers in the table, and a guest learns no more of other guests than the rule allows.
  src/privacy.tests plays scenes twice, with different things happening to other guests, and compares what every route sends.
  It doesn't compare how long replies take.
