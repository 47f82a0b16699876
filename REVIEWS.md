# Reviews

## 2027-01-07, at ebdf7f7
**No bug found.**

Tried on the running server, with Postgres:
- About 150 random histories of 90 steps, against a separate model written for this review: rule changes, dated legs, journeys,
  hours, bookings, moves, cancellations and tellings. Refusals, slots, `changed_bookings`, `clashes_with`, notices and paged
  lists all agreed, for producers and for guests. Some ran with the database in another time zone.
- Late changes and doubts, on the real clock.
- The calendar's ends, malformed times, odd text and bad cursors. No request got a 5xx.
- Strangers, other guests and other producers, and idempotency keys that were repeated, reused or borrowed.
- 40 callers racing for the same airtime, and 16 sending one key at once. Nothing was booked twice.
- Killing the server during a change to 40,000 bookings. None of it was saved, and its retry saved all of it.
- 140,000 bookings, where reads took at most a second, and a change to 40,000 of them 3 to 11 seconds among other requests.
  With 600 guests of 500 journeys each, a change at the studio took half a second.

### For the owner to decide
Each of these was seen, and could hurt a user. All but the last are in README.md or NOTES.md, so they look deliberate.

1. **A late change that repeats a begun interview's time warns nobody.** An interview starts at 21:40 at +00:00. At 22:00 the
   administrator enters that the clock went back an hour at 21:50. The booking isn't changed, in doubt or disturbed, and another
   guest was then given the second 21:40. If the first guest comes for that one, two arrive at once.
2. **A doubt ends just as the guest would go on air.** A 30-minute interview at 21:51 has `may_start_at` 21:53. At 21:53 it stops
   being disturbed, though nobody has confirmed anything, and 22:21 was then given to another guest, while it could still be on.
3. **A booking on top of a doubt shows no clash.** With one booking's `may_start_at` and another's `starts_at` both 22:51, both
   have `has_clash` false and an empty `clashes_with`. If the second was there first, it isn't disturbed, and nobody gets a notice.
4. **A day's disturbed bookings leave out those that lost their time.** After the ticket's case 7, where a journey leaves a booking
   on 2030-03-20 as `skipped_time`, `disturbed=true` with that day's `from` and `until` is empty. Without them, it's listed.
5. **A cancellation can be cleared unheard.** A guest's notice says `skipped_time`, and then the producer cancels. The guest
   answers the old notice with `{"party": "guest", "time": null}`, and comes off the list. Only the optional `status` prevents it.
6. **A retry can say that there's no clash when there is one.** Repeating `POST /bookings` under its key, once another booking has
   landed on it, gives `has_clash` false and an empty list. This is the second open question in NOTES.md.
7. **A guest can be unable to send back their own itinerary.** Once a rule change skips a journey's arrival, a `PUT` of what `GET`
   returned gets 422 `skipped_time`. So they can't add a trip until they alter that journey.
8. **A new token for account 1 doesn't end `ADMIN_TOKEN`.** `POST /accounts/1/token` gets 201, and then both tokens work.
   README.md says that the route ends an account's last token. If this one leaks, the setting has to be changed instead.

## 2027-01-07, at d455cd0
**No bug found.** The code is the same as in the review above, so this one looked where that didn't.

Tried on the running server, with Postgres:
- Upgrading the data of five older builds, from the first to the last before `clashes_with`. Bookings, itineraries, notices and
  cursors all carried over, and the only new notices were for wrong offsets, as NOTES.md says.
- The real clock rules of 599 time zones, from 1975 to 2039, against Python's `zoneinfo`. All 6,664 conversions at the edges of
  changes agreed, and so did 2,066 bookings there.
- Two copies of the server on one database, with 48 writers, and with one guest flooding them. No other caller was refused, and
  a new token ended the flood. The old token was refused by both copies.
- Cutting the database's connections 370 times, among bookings and changes that were retried under their keys on either copy.
  Each of 1,317 bookings was saved once, with the right times and clashes.
- A change to 200,000 bookings (11 seconds), to 30,000 guests (5), and to 10,000 twelve-hour interviews with 100 windows (1).
  One to 600,000 got 503 at 30 seconds. None of it was saved, and the writes that had waited went through.
- A page with 360,000 clashes. It got 507, and its first bookings could be read with a smaller `limit`.
- Bodies with fields missing, misspelled or given twice. None wiped rules, legs or hours.
- Edits by hand in SQL, where the database refused a wrong start, and new terms along with a change of clocks. README.md's example.

### For the owner to decide
These follow on from the eight above. Each was seen, and could hurt a user. README.md or NOTES.md gives the rule behind each but the last.

9. **A guest can be left with a wrong time, and be on no list.** A guest was told 18:00, and a change of itinerary makes their
   notice say 14:00. The producer rings them with that. Before the call is recorded, the change is undone, and the notice goes.
   `told` with 14:00 then gets 409 `time_changed`. That refusal is the only warning, and nothing can record what the guest now believes.
10. **A booking that's waiting to be clarified can lose both of its times.** A change makes 01:30 on 2030-10-27 occur twice, so a
    booking there is `repeated_time` and holds no airtime. Another guest was then given each occurrence, and both ways of clarifying
    the first booking got 409 `airtime_taken`.
11. **Canceling or moving an interview that has aired erases when it aired.** Canceling yesterday's gets 200, drops its start and
    lists its guest to be told. Moving one overwrites its time. So a mistyped id takes it out of the past schedule for good.
12. **`anchor_time` can name the wrong instant.** A booking is made for `2030-10-27T01:30+01:00`, and then that clock is put at
    +00:00 all year. It starts at 01:30Z, but `anchor_time` still has +01:00. A client that reads that as an instant is an hour early.
13. **Gap 7 needs no skipped time.** A journey is sent with `"arrives": "2030-03-15T15:00-06:00"`, and that place's offset becomes
    -05:00. A `PUT` of what `GET` returns then gets 422 `wrong_offset`.
14. **An upgrade doesn't find a cancellation that an older build left untold.** On a3b37e3, a guest is told that their booking has
    no time for now, and then it's canceled. After the upgrade they have no notice, and canceling it again doesn't give them one.
15. **Rules that are edited by hand in SQL leave bookings at their old starts,** with no notice. A `PUT` of the same rules mends them.
16. **A retry can get a reply that a client doesn't expect.** Each write was still done just once.
    - A `POST /bookings` that was first sent to an older build gets its old reply, with `has_clash` and no `clashes_with`.
    - An `aired` that was first sent to the last build gets 409 `already_done`. So does the change to 200,000 bookings, whose reply
      is over the 1 MiB that the library keeps.
