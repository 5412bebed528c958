# Notes

## Open questions about the spec
- **How long before and after the diary day are the interviews?** The spec says "beforehand" and
  "soon afterward". Here the introduction is 1 to 7 days before, and the collection 1 to 3 days after.
- **What becomes of a diary that's postponed from the last such weekday of its season?** It gets no
  other date and stops counting, so that another household can make up the shortfall.
- **May a postponed diary take its kind of day over the target?** Here it may, if others have filled
  the target meanwhile. Dropping it would skew the sample toward households that never postpone.
- **Can a refusal be taken back?** Not here, since a household could then refuse a busy day and come
  back for a quiet one.

## Rules that must always hold
1. A postponed diary keeps its day of the week and stays within its season.
2. All members of a household share one diary date.
3. No date is confirmed without both interviews, one before it and one soon after.
4. Each household counts once toward the targets, and only while it has a date or a collected diary.
5. Nobody chooses a date. A household's first date is on a kind of day that's short of its target.
6. No interviewer is expected in two places at once.
7. Only supervisors and a household's own interviewers see who lives there, or record what it did.
