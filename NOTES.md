# Notes

## Open questions
None.

## Rules that must always hold
1. A local time that doesn't exist is refused, and one that occurs twice on the ground is never guessed at.
   README.md has the limits for a journey's own times, when a later change skips or repeats them.
2. No journey, and no change of clock rules or of an itinerary, alters my booking's time on its anchor clock.
   Until the booking begins, its start follows that clock, and after that no change alters its start.
3. Any instant, even in the air, converts to my local time with its offset, and back, to the same minute.
4. If the time I was told, with any offset, no longer says when my interview starts, I'm on the list of
   people to tell. If it still does, I'm not. A change that's made once it has begun lists nobody.
   If it's canceled, I'm listed unless that's the last thing I was told.
5. I'm never offered or given airtime that's taken, or that's outside the guest's hours.
6. No guest sees or changes another's travels, hours or bookings, and only an administrator changes
   clock rules. All that a guest learns of other guests is whether each of their own bookings overlaps
   some other, and what ids give away: how many accounts and bookings were made before theirs.
7. While my interview is waiting to be clarified, or is in doubt and may still be on air, its airtime
   isn't given to anyone else.
8. I'm never offered or given an interview while I'm in transit, and one that a change leaves there is
   listed as disturbed. A journey that's entered once the interview has begun doesn't flag it.
9. As a producer, I'm shown every booking that overlaps the one I'm reading.
10. I'm never shown a clash with a booking that no longer overlaps it.
11. When I ask what's disturbed on a day, I'm also shown the disturbed bookings that lost their start on that day.
12. Once my interview is over, and isn't in doubt, no request alters when it aired.

## Other rules
- There's one studio, so there's one studio clock and one interview on air at a time. Its place starts as
  "Studio", at +00:00. Places and accounts are never deleted.
- A change is never refused for its effect on bookings. One whose anchor time it leaves skipped, repeated
  or past is disturbed until it's moved or canceled, or a later change mends it.
- Bookings that come to overlap, or to be in transit or outside their guest's hours, are listed as disturbed.
  The service never picks a new time.
- A guest may see that their own booking clashes, and ids are serial. Their `clashes_with` has only their own
  bookings, each with its producer's name, so it may be empty while `has_clash` is true.
- A retry of making, moving or canceling a booking gets its first reply, whose `clashes_with` is always empty,
  even if a clash has come since. Rule 9 is about reads.
- Bookings that overlap still list each other once they're over.
- A retry of confirming that a booking aired shows the booking as it is now, since the first reply could
  list a clash that has ended.
- A place keeps its last offset forever. Nothing recurs, so each year's changes have to be entered.
- A dated leg changes a guest's clock when its date begins at the destination, and blocks out no time.
  A journey changes it on arrival, so in the air their hours are read on the old place's clock.
- A guest stays at a leg's place until their next leg, so coming home is a leg too. An itinerary with only
  dated legs is put in order of date, and if the date line makes a leg begin before the one dated earlier,
  the later-dated one wins.
- An itinerary with a journey may have two legs with the same `from`, if they begin in order. With only
  dated legs, that gets 400.
- A journey keeps any offset that it was sent with, needed or not, and that chooses if its time comes to
  occur twice. Minutes that were left out read back as 0, and a null in a leg gets 400.
- If a change makes a clock skip a journey's time more than once, it takes the skip that makes the journey
  longer. One that's pushed beyond the years 1 to 9998 counts as their first or last minute.
- An itinerary is refused for an unknown place first, then for its first bad time, and then for its order.
- Travel can skip or repeat times on a guest's clock, and those are treated as a rule change's are.
- A guest with no itinerary can't be booked, and one with no hours is never free. A window ends by
  24:00, so hours that cross midnight are two windows.
- An interview's length is real minutes, whatever the clocks do meanwhile, and a move keeps it.
- A booking has to start after the current minute. Once it has begun, no change retimes it.
- A begun booking whose anchor time comes to be skipped, or repeated with no offset to choose by, isn't in
  doubt, even if one of the occurrences is still to come.
- A booking in doubt also holds its airtime from `starts_at`.
- A booking that a change retimes into airtime that's in doubt stays there, and neither has a clash.
- A booking that's waiting to be clarified holds each occurrence, even one that has begun or that its guest isn't
  free for. Where two such holds overlap, neither booking can be moved there until the other is moved or canceled.
- Confirming that a booking aired clears none of its notices.
- An offset is only kept with a booking's time if that time occurred twice when it was booked. So a
  time that comes to occur twice later has to be clarified then. `anchor_time` keeps its offset even if
  the clock no longer has it, so go by `studio_time` or `guest_time`.
- Both parties count as told when a booking is made. After a move or a cancellation, only a producer
  who did it to their own booking does.
- A notice stays after the interview's start, until it's cleared. It can't be cleared with an older time,
  or with a `status` that's no longer the booking's.
- Someone who last heard that a booking is canceled is listed if it's booked again, while it has a time.
- In an older build's data, whoever has no notice of a canceled booking counts as told of it, and a wrong
  offset is listed if the interview is still to come. A late change that it missed is found by the next
  change that retimes that guest's bookings. A doubt that it ended at `may_start_at` is back for the rest of
  that interview, or until a change works it out afresh.
- Moving a booking that's on air, in doubt or canceled books it again. Canceling one that's on air or in doubt
  drops its start, and lists its guest, as for any other.
- A late change can put an interview that was over in doubt, and then it can be moved or canceled again.
- Writes to clocks, hours and bookings are done one at a time, so they wait while a change retimes the schedule.
- A converted instant loses its seconds. Any other instant has to be a whole minute.
- Sizes: 1,000 changes for a place, 500 legs and 100 windows for a guest, 12 hours for an interview, 31
  days for a search, 100 characters for a name and 200 for a title. Offsets are under 24 hours, instants
  are in the years 1 to 9998, and dates in the years 2 to 9997.
