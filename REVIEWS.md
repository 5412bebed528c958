# Reviews

## 2027-01-09, of 752d61d

One bug, in handovers. Dates below are in 2027, and slots are 17:00 to 18:00 unless a time is given.

### What was tried
- On the built server: odd dates, times, zones, names, text and cursors; strangers and leavers; repeats
  with an `Idempotency-Key`, also across a restart; 16 batches at once, and each postponement sent four
  times at once; a kill and a restart; a second server on the same data, and a data file cut short, which
  are both refused; and README.md's example.
- Size: 300 interviewers and 60,000 households in one region, where no batch took over 0.6 s, and leavers
  with about 1,400 diaries, who took at most 0.3 s.
- 400 random surveys of 300 steps, against a separate model of NOTES.md, on a copy whose clock could be
  moved. They covered batches, `back_on`, options, moves, reports, withdrawals, dismissals and the lists.
  Everything matched, once the model took a leaver's diaries in the program's order. About 1 in 100 of the
  diaries that a dismissal postponed still had free slots to cover it afterward, which is the bug below.

### Bug 1. A dismissal postpones the earliest diary, and gives the slot that would cover it to a later one
Today is before 03-04. Spring runs from 03-01 to 05-30, and Ian and Ivy work in one region, on UTC.

1. Ian offers 03-09 and 03-11. With a target of 1 for Wednesday, a batch books h1 for 03-10.
2. He offers 03-13 and 03-15. With 1 for Sunday too, a batch books h2 for 03-14.
3. Ivy offers 03-12 and Ian withdraws 03-13, so h2's introduction goes to Ivy's 03-12.
4. Ian offers 03-17 and 03-19. With 1 for Thursday too, a batch books h3 for 03-18.
5. Ivy offers 03-05 and 03-19, and Ian is dismissed.

**The right answer:** h1 is `moved`, to Ivy's 03-05 and 03-12, and h2 and h3 are `postponed`. No slot can take
h2's collection, so h2 is postponed whatever else happens, and that frees 03-12. h1 and h3 both need that
slot. NOTES.md says that when slots run short, colleagues take the interviews "of the earliest diaries",
and that a diary is postponed if it "can't be covered".

**What it did:** `"moved": ["h3"], "postponed": ["h1", "h2"]`, with h3 in Ivy's 03-12.

Without step 4 and Ivy's 03-19, h1 is still postponed, though Ivy's 03-05 and 03-12 are then both left free.
No batch gives its date back, and if spring ends on 03-14 it never gets another. If h2 is postponed by hand
just before that dismissal, h1 is `moved`.

### For the owner to decide
Each was seen on the built server. They follow README.md and NOTES.md, but could hurt a user.

1. **Should a `back_on` be correctable?** A postponement with 2028-03-22, typed for 2027-03-22, strands the
   household for good. Another postponement gets 409 `not_booked`, no batch books it, it can't be removed, and
   its interviewer no longer sees it. A household that comes home early is stuck with its `back_on` too, while
   it's `postponed`. One that's really back too late for its season is NOTES.md's open question.
2. **Should a dismissal stop more passwords?** Sue resets Ian's password, signs in as Ian and changes it.
   After her dismissal that session still reads his households' addresses, and `needs_password` is empty. A
   password that she set also still works if its owner changed it and then changed it back, though rule 9
   in NOTES.md has no such exception.
3. **Should a batch serve the households with the fewest choices first?** h1 and h2 are postponed from 03-10,
   h2 with `back_on` 03-22, and spring ends on 03-24. Ian offers 03-21, 03-23, 03-25 and 03-26, which is
   enough for both. In 6 runs of 10, h1 came first and took 03-23, and h2 got no date.
4. **Should a household that's away keep its place in the target?** With a target of 1, h1 is left `postponed`
   with a `back_on`, and the next batch gives its place to h2. Once there are slots for h1, that Wednesday
   has 2 diaries. So the weekdays that households are away from can end up over their targets.
5. **Should a slot at a time that doesn't exist be refused?** In Europe/Oslo, 02:00 to 03:00 on 03-28 is the
   hour that the clocks skip. It was accepted, and booked as an introduction.
6. **Must a removed address be erased at once?** It was still readable in the data files after the household
   was removed, as README.md warns.
7. **Is there a limit on a region's free slots?** With 300 interviewers who each have nearly 3,000 slots, on
   dates 11 days apart, a batch gets 422 `over_cpu`, even with `?limit=1`. With 100 it takes 0.6 s. No ordinary
   calendar that was tried caused this.
