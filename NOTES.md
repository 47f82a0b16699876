# Notes

## Open questions
SPEC.md is a brief, so these were decided without the owner.
- **When on a travel date does a guest's clock change?** When that date begins at the destination. An
  itinerary has no times of arrival, and time in the air isn't blocked out.
- **What if a change leaves a booking's anchor time skipped, doubled or already past?** The change is
  accepted, since the clocks change whether it suits us or not. The booking keeps its anchor time,
  holds no airtime, and is listed as disturbed until it's moved or canceled, or a later change mends it.
- **What if a change makes two bookings overlap, or puts one outside its guest's hours?** The change is
  accepted, and the bookings are listed as disturbed. The service never picks a new time itself.
- **Is there more than one studio?** No. There's one studio clock, and one interview on air at a time.

## Rules that must always hold
1. A local time that doesn't exist is refused, and one that occurs twice is never guessed at.
2. A change of clock rules or of an itinerary never alters my booking's time on its anchor clock.
3. An instant that I convert to local time with its offset, and back, is the same minute.
4. If turning up at the time I was told would now be wrong, I'm on the list of people to tell. If it
   would still be right, I'm not.
5. I'm never offered or given airtime that's taken, or that's outside the guest's hours.
6. No guest sees or changes another's travels, hours or bookings, and only an administrator changes
   clock rules.
