# Notes

## Rules that must always hold
1. A postponed diary keeps its day of the week and stays within its season.
2. All members of a household share one diary date.
3. No date is confirmed without both interviews, one before it and one soon after.
4. Each household counts once toward the targets, and only while it has a date or a collected diary.
5. Nobody chooses a date. A household's first date is on a kind of day that's short of its target.
6. No interviewer is expected in two places at once.
7. Only supervisors and a household's own interviewers see who lives there, or record what it did.
8. A later season never pushes off the shortfalls list an earlier season's kind of day that still has a
   date left.
9. Nobody can sign in, or stay signed in, by a password that a dismissed supervisor or admin set. A password
   that was changed from inside its account counts as the owner's own, even if it's changed back.
10. No slot shorter than 15 minutes is accepted.
11. A diary never stays booked on an introduction that's recorded as missed.
12. An introduction that was held is never moved or booked again while the diary keeps its date.
13. Moving an interview never changes the diary's date.
14. No interview is booked for a date before the household is back.
15. A date that's ruled out by one household's `back_on` is still open to the others.
16. A correction never takes a diary out of its weekday or season.
17. A dismissal never postpones a diary that the slots left free afterwards could cover.
18. An interview never changes its slot, while its diary keeps its date, without an entry in the history.

## Other rules
- Seasons are shared by all regions, last 7 to 366 days and don't overlap. Interviews may fall outside them.
- Dates are given out only by a batch that a supervisor starts. Postponed households go first, and then
  waiting ones in a random order.
- A first date goes to the bookable kind of day that has met the smallest share of its target, on its
  date with the fewest diaries. Among equals, dates below their even share go first, the earliest first.
  That share is the target divided by the number of such weekdays in the whole season, rounded down.
  Otherwise it's the date whose week has the fewest of the region's counted diaries, and then the earliest.
- Weeks run in sevens from a season's first date, and end with it.
- A batch never moves a booking to make room for another.
- The introduction is 1 to 7 days before the diary day, and the collection 1 to 3 days after.
- A new booking has one interviewer, from the household's region, with the earliest collection and then
  the latest introduction. No interview is booked for today.
- A replacement is the earliest later date that can have both interviews, which are booked afresh. A
  diary may be postponed again, and after its day if it wasn't kept.
- A postponement may give `back_on`, the first date on which the household is home again. No earlier slot
  is of use to that diary: not for its replacement, at once or in a batch, nor as an option, nor after a
  withdrawal, a miss or a handover. It may be in the past, and a null is the same as leaving it out.
- A diary keeps its `back_on` while it's booked or postponed, even once that date has passed. Any later
  postponement drops it, whatever the cause, unless it gives a new one. A supervisor can correct it only
  while the diary is `postponed`. Each correction is added to the history, even if it changes nothing.
- A diary whose household is back too late for its season stays `postponed`, shows its `back_on` and stops
  counting, so that another household can make up the shortfall.
- A diary that's postponed from the last such weekday of its season gets no other date, and stops
  counting, so that another household can make up the shortfall.
- A postponed diary may take its kind of day over the target, if others have filled it meanwhile.
- A refusal is final. So is a loss, which a supervisor records for a household that can't be reached.
  Nothing becomes lost by itself.
- A diary can be collected from the day after its date. If its collection's date passes with nothing
  collected, it still counts as booked, and reports show it as overdue. Collecting it doesn't need its
  introduction to be recorded as held.
- An introduction is overdue once its date has passed, unless it's recorded as held. An empty `?overdue=`
  filters nothing, as an empty `?status=` does.
- An interviewer sees a household only while they're booked with it. So only a supervisor can record
  the refusal of one that has no date.
- A booked slot can be withdrawn only if another can take its interview: the same interviewer's if
  possible, and otherwise a colleague's. The diary keeps its date. A slot may be withdrawn after it has
  started, and its interview is then booked again.
- An interview can be moved to any free slot in its window from tomorrow on, even after it has started.
  An interviewer can choose only their own slots, and a supervisor any current interviewer's.
- Either of a household's interviewers may move either interview, or record it as held or missed.
- An interview is recorded as held or missed only once it has started, on the region's clocks.
- A held introduction can't be recorded again, moved or reported missed, and its slot can't be withdrawn.
  Nor is it handed over, even if the clocks have gone back to before it started. A postponement books a
  fresh one, which isn't held.
- A missed interview is booked again as if its slot were withdrawn, and that slot is freed. If no slot can
  take it, a missed introduction postpones the diary, however late it's reported, and a missed collection
  stays as it's booked.
- When an interviewer leaves, colleagues take the interviews that haven't started: all of them if their
  free slots can be shared out that way, and otherwise those of the earliest diaries. A diary that can't
  be covered is postponed, unless its day has begun, when it stays booked for a supervisor to collect.
  So does one whose collection has started or is overdue. Offer a successor's slots first.
- A colleague's slot that a postponed diary frees is open to the leaver's other diaries, earlier ones too.
  Of two diaries that each need the other's slot, either may stay.
- A diary that can be covered isn't postponed just to give its slot to an earlier one. The limit is that
  among three or more diaries that depend on each other's slots, one that seemed to have cover may lose
  its slot to an earlier one.
- A colleague's interview with a leaver's household stays where it is, unless the diary would otherwise be
  postponed: if another diary took that slot, and what's left can take both interviews, both are moved.
- A slot's length is measured on the region's clocks. So on the night that they go forward, a slot from
  01:55 to 03:05 is accepted, though it lasts ten minutes.
- Slots of under 15 minutes that were saved before they were refused stay, and work as any other does.
- Lowering a target cancels no booking.
- Shortfalls leave out seasons that have ended. A region's coverage still shows them. Those that tie are
  listed by region, and then from Monday to Sunday.
- Whoever adds an account or resets its password knows that password until its owner changes it. Changing
  it to the same password is accepted, but it's then still stopped when whoever set it is dismissed.
- Admins who were saved before admins had ranks are equals, and any who's added later outranks them all.
- A supervisor's dismissal also stops the passwords that they set for those who have left, whose sign-in
  then gets 401 and no longer 403.
- The quotas are 1,000 regions, 200 seasons, 50 members in a household, and 3,000 upcoming slots for an
  interviewer, at most 730 days ahead.
