# Notes

## Open questions
SPEC.md is a brief, so these were decided without the owner.
- **When on a travel date does a guest's clock change?** When that date begins at the destination. An
  itinerary has no times of arrival, and time in the air isn't blocked out.
- **What if a change leaves a booking's anchor time skipped, doubled or already past?** The change is
  accepted, since the clocks change whether it suits us or not. The booking keeps its anchor time,
  holds no airtime, and is listed as disturbed until it's moved or canceled, or a later change mends it.
- **What if a change makes two bookings overlap, or puts one outside its guest's hours?** The change is
  accepted, and the bookings are listed as disturbed. The service never picks a new time itself.
- **May a guest see that their own booking clashes?** Yes, since it's their interview that's in doubt. But
  `has_clash` tells them that someone else holds some of that airtime, and by changing their own itinerary
  they can move a booking on their clock about, and so learn which nearby minutes are taken. If that's too
  much, `has_clash` and its part in `disturbed` would have to be kept from guests.
- **Should one account's requests be limited?** They aren't, since an administrator hands out every token and
  can end it. Writes take turns, so a guest who keeps sending a long itinerary slows everyone's. With 350
  places of 100 changes, a booking waited half a second, and with 500 of 1,000 it waited 13 seconds. Each
  `idempotency-key` also stores about 500 bytes for a day. A limit for each account would bound both.
- **Is there more than one studio?** No. There's one studio clock, and one interview on air at a time.

## Rules that must always hold
1. A local time that doesn't exist is refused, and one that occurs twice is never guessed at.
2. A change of clock rules or of an itinerary never alters my booking's time on its anchor clock.
   Until the booking begins, its start follows that clock, and after that no change alters its start.
3. An instant that I convert to local time with its offset, and back, is the same minute.
4. If the time I was told, with any offset, no longer says when my interview starts, I'm on the list of
   people to tell. If it still does, I'm not. A change that's made once it has begun lists nobody.
   If it's canceled, I'm listed unless that's the last thing I was told.
5. I'm never offered or given airtime that's taken, or that's outside the guest's hours.
6. No guest sees or changes another's travels, hours or bookings, and only an administrator changes
   clock rules. All that a guest learns of other guests is whether each of their own bookings overlaps
   some other, and what ids give away: how many accounts and bookings were made before theirs.
7. While my interview is in doubt, its airtime isn't given to anyone else.

## Other rules
- The studio's place starts as "Studio", at +00:00. Places and accounts are never deleted.
- A place keeps its last offset forever. Nothing recurs, so each year's changes have to be entered.
- A guest stays at a leg's place until their next leg begins, so coming home is a leg too. If the date
  line makes a leg begin before the one dated earlier, the later-dated one wins.
- Travel can skip or repeat times on a guest's clock, and those are treated as a rule change's are.
- A guest with no itinerary can't be booked, and one with no hours is never free. A window ends by
  24:00, so hours that cross midnight are two windows.
- An interview's length is real minutes, whatever the clocks do meanwhile, and a move keeps it.
- A booking has to start after the current minute. Once it has begun, no change retimes it.
- A begun booking whose anchor time comes to be skipped or repeated isn't in doubt, even if one of the
  occurrences is still to come.
- A booking in doubt also holds its airtime from `starts_at`. A change can still retime another booking
  into the airtime from `may_start_at`, and neither then has a clash.
- Confirming that a booking aired clears none of its notices.
- An offset is only kept with a booking's time if that time occurred twice when it was booked. So a
  time that comes to occur twice later has to be clarified then. `anchor_time` keeps its offset even if
  the clock no longer has it, so go by `studio_time` or `guest_time`.
- Both parties count as told when a booking is made. After a move or a cancellation, only a producer
  who did it to their own booking does.
- A notice stays after the interview's start, until it's cleared. It can't be cleared with an older time.
- Someone who last heard that a booking is canceled is listed if it's booked again, while it has a time.
- On a booking that was canceled before cancellations were recorded as told, whoever had no notice counts
  as told of it.
- Moving a booking that has aired or been canceled books it again. Canceling one that has aired drops its
  start, and lists its guest, as for any other.
- `from` and `until` go by a booking's start, so they leave out those that have lost theirs, even with
  `disturbed=true`.
- Writes to clocks, hours and bookings are done one at a time, so they wait while a change retimes the schedule.
- A converted instant loses its seconds. Any other instant has to be a whole minute.
- Sizes: 1,000 changes for a place, 500 legs and 100 windows for a guest, 12 hours for an interview, 31
  days for a search, 100 characters for a name and 200 for a title. Offsets are under 24 hours, instants
  are in the years 1 to 9998, and dates in the years 2 to 9997.
