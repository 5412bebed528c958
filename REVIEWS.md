# Reviews

## 2027-01-09, of 752d61d

One bug, in handovers. Dates below are in 2027, and slots are 17:00 to 18:00 unless a time is given.

### What was tried
- On the built server: odd dates, times, zones, names, text and cursors; strangers and leavers; repeats
  with an `Idempotency-Key`, also across a restart; 16 batches at once, and each postponement sent four
  times at once; a kill and a restart; a second server on the same data, and a data file cut short, which
  are both refused; and README.md's example.
- Size: 300 interviewers and 60,000 households in one region, where no batch took over 0.6 s, and leavers
  with about 1,400 diaries, who took at most 0.3 s.
- 400 random surveys of 300 steps, against a separate model of NOTES.md, on a copy whose clock could be
  moved. They covered batches, `back_on`, options, moves, reports, withdrawals, dismissals and the lists.
  Everything matched, once the model took a leaver's diaries in the program's order. About 1 in 100 of the
  diaries that a dismissal postponed still had free slots to cover it afterward, which is the bug below.

### Bug 1. A dismissal postpones the earliest diary, and gives the slot that would cover it to a later one
Today is before 03-04. Spring runs from 03-01 to 05-30, and Ian and Ivy work in one region, on UTC.

1. Ian offers 03-09 and 03-11. With a target of 1 for Wednesday, a batch books h1 for 03-10.
2. He offers 03-13 and 03-15. With 1 for Sunday too, a batch books h2 for 03-14.
3. Ivy offers 03-12 and Ian withdraws 03-13, so h2's introduction goes to Ivy's 03-12.
4. Ian offers 03-17 and 03-19. With 1 for Thursday too, a batch books h3 for 03-18.
5. Ivy offers 03-05 and 03-19, and Ian is dismissed.

**The right answer:** h1 is `moved`, to Ivy's 03-05 and 03-12, and h2 and h3 are `postponed`. No slot can take
h2's collection, so h2 is postponed whatever else happens, and that frees 03-12. h1 and h3 both need that
slot. NOTES.md says that when slots run short, colleagues take the interviews "of the earliest diaries",
and that a diary is postponed if it "can't be covered".

**What it did:** `"moved": ["h3"], "postponed": ["h1", "h2"]`, with h3 in Ivy's 03-12.

Without step 4 and Ivy's 03-19, h1 is still postponed, though Ivy's 03-05 and 03-12 are then both left free.
No batch gives its date back, and if spring ends on 03-14 it never gets another. If h2 is postponed by hand
just before that dismissal, h1 is `moved`.

### For the owner to decide
Each was seen on the built server. They follow README.md and NOTES.md, but could hurt a user.

1. **Should a `back_on` be correctable?** A postponement with 2028-03-22, typed for 2027-03-22, strands the
   household for good. Another postponement gets 409 `not_booked`, no batch books it, it can't be removed, and
   its interviewer no longer sees it. A household that comes home early is stuck with its `back_on` too, while
   it's `postponed`. One that's really back too late for its season is NOTES.md's open question.
2. **Should a dismissal stop more passwords?** Sue resets Ian's password, signs in as Ian and changes it.
   After her dismissal that session still reads his households' addresses, and `needs_password` is empty. A
   password that she set also still works if its owner changed it and then changed it back, though rule 9
   in NOTES.md has no such exception.
3. **Should a batch serve the households with the fewest choices first?** h1 and h2 are postponed from 03-10,
   h2 with `back_on` 03-22, and spring ends on 03-24. Ian offers 03-21, 03-23, 03-25 and 03-26, which is
   enough for both. In 6 runs of 10, h1 came first and took 03-23, and h2 got no date.
4. **Should a household that's away keep its place in the target?** With a target of 1, h1 is left `postponed`
   with a `back_on`, and the next batch gives its place to h2. Once there are slots for h1, that Wednesday
   has 2 diaries. So the weekdays that households are away from can end up over their targets.
5. **Should a slot at a time that doesn't exist be refused?** In Europe/Oslo, 02:00 to 03:00 on 03-28 is the
   hour that the clocks skip. It was accepted, and booked as an introduction.
6. **Must a removed address be erased at once?** It was still readable in the data files after the household
   was removed, as README.md warns.
7. **Is there a limit on a region's free slots?** With 300 interviewers who each have nearly 3,000 slots, on
   dates 11 days apart, a batch gets 422 `over_cpu`, even with `?limit=1`. With 100 it takes 0.6 s. No ordinary
   calendar that was tried caused this.

## 2027-01-09, second review, of 4d8375c

No new bug. This one looked where the first didn't. The code hasn't changed, so bug 1 above is still open.

### What was tried
All of it was on the built server.
- **Upgrades.** 90 random surveys, each with two regions, three seasons and 20 days of fieldwork, were saved
  by 08e7db6, d5e6c7c or 31052f8, in copies whose clock could be moved. After a stop or a kill, this build
  showed the same households, histories, calendars and counts, and repeated a batch's reply for its
  `Idempotency-Key`. The build from before `back_on` refuses newer data, and leaves it intact.
- **Changing a region's time zone during fieldwork.** Each of those surveys went on for 720 steps, with its
  dates going back and forth. Coverage, overdue lists and calendars always agreed with the diaries.
- **Requests under way while a supervisor is dismissed.** 60 races with sign-ins, new accounts, resets and
  changes of password, and bodies that arrived only after the dismissal. No stopped password or session
  survived. Other spellings of an account's id or of the same password got nowhere.
- **Cursors** from another list, household or region showed nothing outside the list that was asked for.
- **Storage.** A write with no room gets 507, and loses nothing. A linked data folder works. If the data is
  replaced or deleted while in use, writes get 503. When the whole folder was swapped, though, the next write
  was still accepted, and went to the old folder. So stop the server before restoring a backup.
- **Size.** Shortfalls took 0.6 s with targets for all 1,000 regions and 200 seasons. A batch took 0.2 s with
  26,000 postponed households. Zones with daylight saving were as fast as UTC.

### For the owner to decide
These follow README.md and NOTES.md, but could hurt a user. The numbers go on from the first review's.
Spring runs from 03-01 to 05-30, and hasn't begun.

8. **Should a batch spread a target over the whole season?** With a target of 4 for each weekday, and slots
   on every day of spring, all 28 diaries fell from 03-01 to 03-28, and none in April or May. With a target of
   13, and five interviewers who had offered three slots a day only up to 03-14, all 91 fell by 03-13.
   Coverage shows both seasons as fully met, and no batch moves a date afterward.
9. **Should a batch save Friday's and Monday's slots for the diaries that have no others?** Ten interviewers
   each offer 17:00, 18:00 and 19:00, Monday to Friday, from 02-22 to 06-04. The target is 130 for each weekday,
   and 910 households wait. The batches stop with Thursday at 122 and Friday at 110, and the other days full.
   The slots were enough: one such interviewer alone meets a target of 13. A Thursday diary can only be
   collected on Friday, and a Friday one on Monday.
10. **Should an admin who leaves be dismissible?** Nobody outranks the admin. Starting the server with a new
    `ADMIN_NAME` adds a second one, who gets 403 `outranked` on dismissing the first or resetting their
    password. The first still reads every address. Only their own `PUT /me/password` can end that.
11. **Should a withdrawal or a handover leave a record of the interviews that it moves?** A withdrawal moved a
    collection from 17:00 to a colleague's 10:00. Its reply was an empty 204, and the household's history
    stayed empty, so nothing shows that the household has to be told. A dismissal lists its `moved`
    households only in its reply, and sending it again without an `Idempotency-Key` lists none.
12. **Should an interviewer be able to change region, or come back?** No route does either. Dismissing them
    and adding them again gets 409 `taken`, so even a mistyped region costs them their name for good.
13. **Should a batch refuse a limit that it doesn't read?** With `{"limit": 1}` in the body, in place of
    `?limit=1`, it booked all ten waiting households, which can't be undone. A misspelled query is ignored
    too, so `?staus=lost` lists every household.
