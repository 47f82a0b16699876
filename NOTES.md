# Notes

## Rules that must always hold
1. A local time that doesn't exist is refused, and one that occurs twice on the ground is never guessed at.
   README.md has the limits for a journey's own times, when a later change skips or repeats them.
2. No journey, and no change of clock rules or of an itinerary, alters my booking's time on its anchor clock.
   Until the booking begins, its start follows that clock, and after that no change alters its start.
3. Any instant, even in the air, converts to my local time with its offset, and back, to the same minute.
4. If the time I was told, with any offset, no longer says when my interview starts, I'm on the list of
   people to tell. If it still does, I'm not. A change that's made once it has begun lists nobody.
   If it's canceled, I'm listed unless that's the last thing I was told.
5. I'm never offered or given airtime that's taken, or that's outside the guest's hours.
6. No guest sees or changes another's travels, hours or bookings, and only an administrator changes
   clock rules. All that a guest learns of other guests is whether each of their own bookings overlaps
   some other, and what ids give away: how many accounts and bookings were made before theirs.
7. While my interview is waiting to be clarified, or is in doubt and may still be on air, its airtime
   isn't given to anyone else.
8. I'm never offered or given an interview while I'm in transit, and one that a change leaves there is
   listed as disturbed. A journey that's entered once the interview has begun doesn't flag it.
9. As a producer, I'm shown every booking that overlaps the one I'm reading, and nobody is shown a clash
   between bookings that no longer overlap.
10. When I ask what's disturbed on a day, I'm also shown the disturbed bookings that lost their start on that day.
11. Once my interview is over, and isn't in doubt, no request alters when it aired.

## Other rules

### Places and times
- There's one studio, so there's one studio clock and one interview on air at a time. Its place starts as
  "Studio", at +00:00. Places and accounts are never deleted.
- A place keeps its last offset forever. Nothing recurs, so each year's changes have to be entered.
- A converted instant loses its seconds. Any other instant has to be a whole minute.
- Sizes: 1,000 changes for a place, 500 legs and 100 windows for a guest, 12 hours for an interview, 31
  days for a search, 1 to 100 characters for a name and 1 to 200 for a title. Offsets are under 24 hours,
  instants are in the years 1 to 9998, and dates in the years 2 to 9997.

### Itineraries and hours
- A dated leg changes a guest's clock when its date begins at the destination, and blocks out no time.
  A journey changes it on arrival, so in the air their hours are read on the old place's clock. Either can
  skip or repeat times, and those are treated as a rule change's are.
- A guest stays at a leg's place until their next leg, so coming home is a leg too.
- An itinerary with only dated legs is put in order of date, and gets 400 if two have the same `from`. If the
  date line makes a leg begin before the one dated earlier, the later-dated one wins. An itinerary with a
  journey may have two legs with the same `from`, if they begin in order.
- A journey keeps any offset that it was sent with, needed or not, and that chooses if its time comes to
  occur twice. Minutes that were left out read back as 0, and a null in a leg gets 400.
- If a change makes a clock skip a journey's time more than once, it takes the skip that makes the journey
  longer. One that's pushed beyond the years 1 to 9998 counts as their first or last minute.
- An itinerary is refused for an unknown place first, then for its first bad time, and then for its order.
- A guest with no itinerary can't be booked, and one with no hours is never free. A window ends by
  24:00, so hours that cross midnight are two windows.

### Bookings
- A booking has to start after the current minute. Its length is real minutes, whatever the clocks do
  meanwhile, and a move keeps it.
- An offset is only kept with a booking's time if that time occurred twice when it was booked. So a
  time that comes to occur twice later has to be clarified then. `anchor_time` keeps its offset even if
  the clock no longer has it, so go by `studio_time` or `guest_time`.
- Moving a booking that's on air, in doubt or canceled books it again. Canceling one that's on air or in doubt
  drops its start, and lists its guest, as for any other.
- A booking that's waiting to be clarified holds each occurrence, even one that has begun or that its guest isn't
  free for. Where two such holds overlap, neither booking can be moved there until the other is moved or canceled.
- A booking in doubt holds its airtime from `starts_at` too. One that a change retimes into its later airtime stays
  there, and neither has a clash. A late change can put an interview that was over in doubt, and then it can be
  moved or canceled again. But there's no doubt if a begun booking's anchor time comes to be skipped, or repeated
  with no offset to choose by. Nobody is warned of that, and an occurrence that's still to come isn't held.
- Bookings that overlap still list each other once they're over.
- A retry of making, moving or canceling a booking shows no clash, even if one has come since its first reply.
  Rule 9 is about reads.

### Notices
- Both parties count as told when a booking is made. After a move, only a producer who moved their own booking does.
- A notice stays after the interview's start, and after it's confirmed as aired, until it's cleared.
- Someone who last heard that a booking is canceled is listed if it's booked again, while it has a time.

### An older build's data
- Whoever has no notice of a canceled booking counts as told of it, and a wrong offset is listed if the
  interview is still to come.
- A late change that the older build missed is found by the next change that retimes that guest's bookings. A doubt
  that it ended at `may_start_at` is back for the rest of that interview, or until a change works it out afresh.
