# Reviews

## 2027-01-07, at ebdf7f7
**No bug found.**

Tried on the running server, with Postgres:
- About 150 random histories of 90 steps, against a separate model written for this review: rule changes, dated legs, journeys,
  hours, bookings, moves, cancellations and tellings. Refusals, slots, `changed_bookings`, `clashes_with`, notices and paged
  lists all agreed, for producers and for guests. Some ran with the database in another time zone.
- Late changes and doubts, on the real clock.
- The calendar's ends, malformed times, odd text and bad cursors. No request got a 5xx.
- Strangers, other guests and other producers, and idempotency keys that were repeated, reused or borrowed.
- 40 callers racing for the same airtime, and 16 sending one key at once. Nothing was booked twice.
- Killing the server during a change to 40,000 bookings. None of it was saved, and its retry saved all of it.
- 140,000 bookings, where reads took at most a second, and a change to 40,000 of them 3 to 11 seconds among other requests.
  With 600 guests of 500 journeys each, a change at the studio took half a second.

### For the owner to decide
Each of these was seen, and could hurt a user. All but the last are in README.md or NOTES.md, so they look deliberate.

1. **A late change that repeats a begun interview's time warns nobody.** An interview starts at 21:40 at +00:00. At 22:00 the
   administrator enters that the clock went back an hour at 21:50. The booking isn't changed, in doubt or disturbed, and another
   guest was then given the second 21:40. If the first guest comes for that one, two arrive at once.
2. **A doubt ends just as the guest would go on air.** A 30-minute interview at 21:51 has `may_start_at` 21:53. At 21:53 it stops
   being disturbed, though nobody has confirmed anything, and 22:21 was then given to another guest, while it could still be on.
3. **A booking on top of a doubt shows no clash.** With one booking's `may_start_at` and another's `starts_at` both 22:51, both
   have `has_clash` false and an empty `clashes_with`. If the second was there first, it isn't disturbed, and nobody gets a notice.
4. **A day's disturbed bookings leave out those that lost their time.** After the ticket's case 7, where a journey leaves a booking
   on 2030-03-20 as `skipped_time`, `disturbed=true` with that day's `from` and `until` is empty. Without them, it's listed.
5. **A cancellation can be cleared unheard.** A guest's notice says `skipped_time`, and then the producer cancels. The guest
   answers the old notice with `{"party": "guest", "time": null}`, and comes off the list. Only the optional `status` prevents it.
6. **A retry can say that there's no clash when there is one.** Repeating `POST /bookings` under its key, once another booking has
   landed on it, gives `has_clash` false and an empty list. This is the second open question in NOTES.md.
7. **A guest can be unable to send back their own itinerary.** Once a rule change skips a journey's arrival, a `PUT` of what `GET`
   returned gets 422 `skipped_time`. So they can't add a trip until they alter that journey.
8. **A new token for account 1 doesn't end `ADMIN_TOKEN`.** `POST /accounts/1/token` gets 201, and then both tokens work.
   README.md says that the route ends an account's last token. If this one leaks, the setting has to be changed instead.
