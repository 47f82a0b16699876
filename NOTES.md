# Notes

## Open questions
- **Should clearing a notice say which status was passed on?** "No time for now" and "canceled" are both
  cleared with null. So if a booking is canceled between someone's reading its notice and clearing it, that
  party counts as told of the cancellation. Sending the notice's `status` back would close that gap.
- **Should a doubt hold its airtime until the interview would end?** It ends at `may_start_at`, and its
  airtime is free from then. So if the producer hasn't answered, and the guest does go on air then, the rest
  of their interview can be booked by someone else.
- **Should a booking that a change retimes into airtime that's in doubt be flagged for it?** It isn't. It's
  treated as one that was already there, so it stays and neither has a clash. Rule 7 can't stop that, since
  no change is refused and no anchor time is altered.

## Rules that must always hold
1. A local time that doesn't exist is refused, and one that occurs twice is never guessed at.
2. A change of clock rules or of an itinerary never alters my booking's time on its anchor clock.
   Until the booking begins, its start follows that clock, and after that no change alters its start.
3. An instant that I convert to local time with its offset, and back, is the same minute.
4. If the time I was told, with any offset, no longer says when my interview starts, I'm on the list of
   people to tell. If it still does, I'm not. A change that's made once it has begun lists nobody.
   If it's canceled, I'm listed unless that's the last thing I was told.
5. I'm never offered or given airtime that's taken, or that's outside the guest's hours.
6. No guest sees or changes another's travels, hours or bookings, and only an administrator changes
   clock rules. All that a guest learns of other guests is whether each of their own bookings overlaps
   some other, and what ids give away: how many accounts and bookings were made before theirs.
7. While my interview is in doubt, its airtime isn't given to anyone else.

## Other rules
- There's one studio, so there's one studio clock and one interview on air at a time. Its place starts as
  "Studio", at +00:00. Places and accounts are never deleted.
- A change is never refused for its effect on bookings. One whose anchor time it leaves skipped, repeated
  or past is disturbed until it's moved or canceled, or a later change mends it.
- Bookings that come to overlap, or to be outside their guest's hours, are listed as disturbed. The service
  never picks a new time.
- A guest may see that their own booking clashes, and ids are serial.
- A place keeps its last offset forever. Nothing recurs, so each year's changes have to be entered.
- A guest's clock changes when the travel date begins at the destination. Time in the air isn't blocked out.
- A guest stays at a leg's place until their next leg begins, so coming home is a leg too. If the date
  line makes a leg begin before the one dated earlier, the later-dated one wins.
- Travel can skip or repeat times on a guest's clock, and those are treated as a rule change's are.
- A guest with no itinerary can't be booked, and one with no hours is never free. A window ends by
  24:00, so hours that cross midnight are two windows.
- An interview's length is real minutes, whatever the clocks do meanwhile, and a move keeps it.
- A booking has to start after the current minute. Once it has begun, no change retimes it.
- A begun booking whose anchor time comes to be skipped, or repeated with no offset to choose by, isn't in
  doubt, even if one of the occurrences is still to come.
- A booking in doubt also holds its airtime from `starts_at`.
- Confirming that a booking aired clears none of its notices.
- An offset is only kept with a booking's time if that time occurred twice when it was booked. So a
  time that comes to occur twice later has to be clarified then. `anchor_time` keeps its offset even if
  the clock no longer has it, so go by `studio_time` or `guest_time`.
- Both parties count as told when a booking is made. After a move or a cancellation, only a producer
  who did it to their own booking does.
- A notice stays after the interview's start, until it's cleared. It can't be cleared with an older time.
- Someone who last heard that a booking is canceled is listed if it's booked again, while it has a time.
- In an older build's data, whoever has no notice of a canceled booking counts as told of it, and a wrong
  offset is listed if the interview is still to come. A late change that it missed is found by the next
  change that retimes that guest's bookings.
- Moving a booking that has aired or been canceled books it again. Canceling one that has aired drops its
  start, and lists its guest, as for any other.
- `from` and `until` go by a booking's start, so they leave out those that have lost theirs, even with
  `disturbed=true`.
- Writes to clocks, hours and bookings are done one at a time, so they wait while a change retimes the schedule.
- A converted instant loses its seconds. Any other instant has to be a whole minute.
- Sizes: 1,000 changes for a place, 500 legs and 100 windows for a guest, 12 hours for an interview, 31
  days for a search, 100 characters for a name and 200 for a title. Offsets are under 24 hours, instants
  are in the years 1 to 9998, and dates in the years 2 to 9997.
