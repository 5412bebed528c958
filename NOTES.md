# Notes

## Rules that must always hold
1. A postponed diary keeps its day of the week and stays within its season, even if its `back_on` is
   corrected.
2. All members of a household share one diary date.
3. No date is confirmed without both interviews, one before it and one soon after.
4. Each household counts once toward the targets, and only while it has a date or a collected diary.
5. Nobody chooses a date. A household's first date is on a kind of day that's short of its target.
6. No interviewer is expected in two places at once.
7. Only supervisors and a household's own interviewers see who lives there, or record what it did.
8. A later season never pushes off the shortfalls list an earlier season's kind of day that still has a
   date left.
9. Nobody can sign in, or stay signed in, by a password that a dismissed supervisor or admin set. A password
   that was changed from inside its account counts as the owner's own, even if it's changed back, but not
   if it was only changed to itself.
10. No slot shorter than 15 minutes is accepted. That's measured on the region's clocks, so on the night
    that they go forward, a slot from 01:55 to 03:05 is accepted, though it lasts ten minutes.
11. A diary never stays booked on an introduction that's recorded as missed.
12. An introduction that was held is never moved or booked again while the diary keeps its date. Nor is it
    handed over, even if the clocks have gone back to before it started.
13. Moving an interview never changes the diary's date. While a diary keeps its date, no interview changes
    its slot without an entry in the history.
14. No interview is booked for a date before its household is back. A date that this rules out for one
    household is still open to the others.
15. A dismissal never postpones a diary that the slots left free afterwards could cover.

## Other rules

### Giving out dates
- A batch books postponed households first, and then waiting ones in a random order. It never moves a
  booking to make room for another.
- A first date goes to the bookable kind of day that has met the smallest share of its target, on its
  date with the fewest diaries. Among equals, dates below their even share go first, the earliest first.
  That share is the target divided by the number of such weekdays in the whole season, rounded down.
  Otherwise it's the date whose week has the fewest of the region's counted diaries, and then the earliest.
  Weeks run in sevens from a season's first date, and end with it.
- A new booking has one interviewer, from the household's region, with the earliest collection and then
  the latest introduction. Interviews may fall outside the season.
- Lowering a target cancels no booking.

### Postponements
- A diary may be postponed again, and after its day if it wasn't kept. Its new introduction isn't held,
  even if the old one was.
- A `back_on` may be in the past, and a null is the same as leaving it out. A diary keeps it even once
  that date has passed.
- A diary that has no date left in its season stays `postponed` and stops counting, so that another
  household can make up the shortfall. That happens if it's postponed from the last such weekday, or if
  its household is back too late.
- A postponed diary may take its kind of day over the target, if others have filled it meanwhile.

### Interviews
- An interviewer sees a household only while they're booked with it. So only a supervisor can record
  the refusal of one that has no date.
- Either of a household's interviewers may move either interview, or record it as held or missed.
- An interview can be moved, or its slot withdrawn, even after it has started.
- A booked slot can be withdrawn only if another can take its interview: the same interviewer's if
  possible, and otherwise a colleague's.
- A missed interview is booked again as if its slot were withdrawn, and that slot is freed. If no slot can
  take it, a missed introduction postpones the diary, however late it's reported, and a missed collection
  stays as it's booked.

### Reports
- A diary whose collection is overdue still counts as booked.
- Shortfalls leave out seasons that have ended. A region's coverage still shows them. Those that tie are
  listed by region, and then from Monday to Sunday.

### Dismissals
- Colleagues take all of a leaver's interviews if their free slots can be shared out that way, and
  otherwise those of the earliest diaries.
- A colleague's slot that a postponed diary frees is open to the leaver's other diaries, earlier ones too.
  Of two diaries that each need the other's slot, either may stay.
- A diary that can be covered isn't postponed just to give its slot to an earlier one. The limit is that
  among three or more diaries that depend on each other's slots, one that seemed to have cover may lose
  its slot to an earlier one.
- A colleague's interview with a leaver's household stays where it is, unless the diary would otherwise be
  postponed: if another diary took that slot, and what's left can take both interviews, both are moved.
- A supervisor's dismissal also stops the passwords that they set for those who have left, whose sign-in
  then gets 401 and not 403.
- Admins who were saved before admins had ranks are equals, so neither can dismiss the other.
