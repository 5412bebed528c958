# Diary days

A time use survey asks households to write down everything they do on one day. If they chose that day,
they'd choose quiet ones, so this HTTP service chooses it for them. It also books an interviewer to
explain the diary beforehand (the *introduction*) and to fetch it soon afterward (the *collection*).

Supervisors enroll the households, and set each region a target for each *kind of day*, which is one
weekday in one season. Interviewers offer *slots*, the times at which they can visit. A supervisor then
starts a *batch*, which gives out the dates. The service replaces any date that's postponed, and shows
which kinds of day are falling short. SPEC.md is the owner's brief, and NOTES.md has the finer rules.

## Running it

Build the server, and start it with a name and a password for its first admin:

    stet build
    ADMIN_NAME=admin ADMIN_PASSWORD='a long password' tmp/main

It listens on 127.0.0.1:8080 and saves its data in data/. Set `HOST`, `PORT` or `DATA` to change those.

While it runs, paste this into bash in another terminal. It sets up a survey, books one household,
postpones its diary and shows what's still short. It needs GNU `date`, curl 7.82 or later, and a server
that has no data yet.

    field() { sed "s/.*\"$1\":\"\([^\"]*\)\".*/\1/"; }
    day() { date -d "+$1 days" +%F; }
    slot() { echo '{"date":"'$(day $1)'","starts":"17:30","ends":"18:30"}'; }
    token=$(curl -s 127.0.0.1:8080/login --json '{"name":"admin","password":"a long password"}' | field token)
    api() { curl -s -X $1 127.0.0.1:8080$2 -H "Authorization: Bearer $token" ${3:+--json "$3"}; echo; }

    api PUT /regions/north '{"time_zone":"Europe/Oslo"}'
    api POST /seasons '{"name":"pilot","first":"'$(day 0)'","last":"'$(day 90)'"}'
    api PUT /regions/north/targets/pilot \
      '{"monday":2,"tuesday":2,"wednesday":2,"thursday":2,"friday":2,"saturday":2,"sunday":2}'
    ian=$(api POST /interviewers '{"name":"ian","password":"his first password","region":"north"}' | field id)
    api POST /interviewers/$ian/slots '{"slots":['$(slot 4),$(slot 6),$(slot 13)']}'
    api POST /households '{"id":"n-001","region":"north","address":"1 Mill Lane","members":["Ada","Ben"]}'
    api POST /regions/north/assignments
    api POST /households/n-001/postponement '{"date":"'$(day 5)'","note":"In hospital"}'
    api GET /shortfalls

You'll see a line of JSON for each reply, and an empty line for the slots. The first five lines are the
set-up. The last three show the service at work:
1. The batch has `assigned` n-001 a diary that's `booked` for 5 days from today. Its `introduction` is
   the day before and its `collection` the day after, and `still_waiting` is 0.
2. The postponement moves the diary to the same weekday a week later, 12 days from today. Its interviews
   are now 6 and 13 days from today.
3. The shortfalls list all seven weekdays. Six are `short_by` 2, and the diary's comes last, `short_by` 1.

Press Ctrl-C in the first terminal to stop the server.

**Stop the server before you restore a backup.** If the data folder is swapped while it runs, it can go
on accepting writes and saving them to the old folder.

## Routes

| Route | Who | What it takes or does |
|-|-|-|
| `POST /login` | anyone | `name`, `password`. Returns a bearer `token` and the account's `id` |
| `POST /logout` | signed in | |
| `PUT /me/password` | signed in | `old_password`, `password`. Returns a new `token` |
| `POST /supervisors` | admin | `name`, `password` |
| `POST /interviewers` | supervisor | `name`, `password`, `region` |
| `GET /staff` | supervisor | Lists the accounts |
| `PUT /staff/:id/password` | a higher role, or a later admin | `password` |
| `DELETE /staff/:id` | a higher role, or a later admin | Locks the account for good, and hands its interviews over. Lists the households that were `moved` or `postponed`, and those left for a supervisor `to_collect`. `needs_password` has the ids of the current staff whose passwords it stopped, in order |
| `GET /regions`, `GET /seasons` | signed in | |
| `PUT /regions/:region` | supervisor | `time_zone` |
| `POST /seasons` | supervisor | `name`, `first`, `last` |
| `DELETE /seasons/:season` | supervisor | Only before any diary has been given a date in it |
| `PUT /regions/:region/targets/:season` | supervisor | A count for each of `monday` to `sunday` |
| `POST /interviewers/:id/slots` | that interviewer | `slots`, each with `date`, `starts`, `ends`. If any is under 15 minutes, none is saved |
| `GET /interviewers/:id/slots` | that interviewer | Their calendar from today or `?since=`, with each booked slot's `household` |
| `DELETE /interviewers/:id/slots/:date/:starts` | that interviewer | Withdraws a slot, and moves its interview if it's booked. A held introduction's slot stays |
| `POST /households` | supervisor | `id` (its serial number in the sample), `region`, `address`, `members` |
| `DELETE /households/:id` | supervisor | Only while it's waiting |
| `GET /regions/:region/households` | supervisor | All of them, or those with a `?status=`. `?overdue=collection` or `?overdue=introduction` keeps the booked ones whose interview was before today, unless it's recorded as held |
| `POST /regions/:region/assignments` | supervisor | Gives dates to up to 500 households, or `?limit=`. Repeat it until `assigned` is empty |
| `GET /households/:id` | its interviewer | Its address, members, diary and history |
| `PUT /households/:id/contact` | its interviewer | `address`, `members` |
| `GET /households/:id/interviews/:which/options` | its interviewer | The free `slots` that could take its `introduction` or `collection`, by date, start and interviewer's id. An interviewer gets only their own |
| `POST /households/:id/interviews/:which/move` | its interviewer | The diary's `date`, any `note`, and one of the caller's options as `slot`, with just its `interviewer`, `date` and `starts` |
| `POST /households/:id/introduction` | its interviewer | The diary's `date`, and any `note`. Records that the introduction took place, which then has `"held": true` |
| `POST /households/:id/interviews/:which/miss` | its interviewer | The diary's `date`, and any `note`. Records that the visit didn't take place, and books it again. If no slot can take an introduction, the diary is postponed |
| `POST /households/:id/postponement` | its interviewer | The diary's current `date`, any `note`, and any `back_on`, the first date on which the household is home again. Returns the replacement |
| `PUT /households/:id/back-on` | supervisor | `back_on`, and any `note`. Corrects it for a `postponed` diary, or clears it if it's null or left out. Returns the diary, which stays `postponed` until a batch books it. Any other status gets 409 `not_postponed` |
| `POST /households/:id/refusal` | its interviewer | Any `note` |
| `POST /households/:id/loss` | supervisor | Any `note`. Gives up on a household that can't be reached, which closes its diary as a refusal does |
| `POST /households/:id/collection` | its interviewer | The diary's `date`, and any `note` |
| `GET /regions/:region/coverage` | supervisor | Every kind of day against its target |
| `GET /shortfalls` | supervisor | The 50 (or `?limit=`) kinds of day that are short, in all regions. Those with `dates_left` come first, then the earliest season, the smallest share of its target met, and the larger target |
| `GET /healthz` | anyone | |

### Sending requests
Bodies are JSON, and dates and times of day are local to the region. Send the `token` from `POST /login`
as `Authorization: Bearer …`. A supervisor may do whatever an interviewer may, and an admin is also a
supervisor.

A refused request gets `{"error": code, "message": …}`. A write that repeats an `Idempotency-Key` isn't
done twice. Lists of slots and households come in pages, so pass a reply's `next` as `?from=` to get the
next one. An empty `?status=` or `?overdue=` filters nothing.

### Setting up a survey
Seasons are shared by all regions, last 7 to 366 days and don't overlap. A survey can have 1,000 regions
and 200 seasons, and an interviewer 3,000 upcoming slots, at most 730 days ahead. A body or a query that
goes past one of the limits below gets 400. Lengths are in characters and not bytes, so "é" counts as one.

| Value | Limit |
|-|-|
| A household's id, or the name of a region or a season | 1 to 40 lower-case letters, digits or hyphens |
| An address | 1 to 500 characters |
| A household's members | 1 to 50 names, each of 1 to 100 characters |
| A note | At most 500 characters |
| A target | 0 to 1,000,000 |
| `?limit=`, on a batch or a list | 1 to 500 |

### Giving out dates
A diary's `status` is `waiting` until a batch gives it a date, and then `booked`. It's `postponed` while
it waits for a replacement, and it ends as `collected`, `refused` or `lost`.

**A batch can use only the weeks that have slots.** If those are only a season's first, its whole target
is met there, coverage shows nothing short, and no later batch moves those dates. So have slots offered
for all of a season before you give out its dates.

**A batch ignores a `limit` in its body.** Send it in the query, as in `?limit=1`. Otherwise the batch
books up to 500 households, which can't be undone.

### Postponing a diary
A postponed diary gets the earliest later date of its weekday and season that can have both interviews,
which are booked afresh.

With `back_on`, a diary moves on by as many weeks as it takes to have both interviews on or after that
date, and at least one. If no such date in its season can be booked yet, it's `postponed`, and later
batches heed `back_on` too. Earlier slots aren't among its options, and never take its interviews. A
booked or postponed diary shows its `back_on` until its next postponement, whatever causes that, or
until it's corrected.

### Moving an interview, and reporting on it
To move an interview, list its options and send one of them back. A `slot` that isn't an option gets 409
`not_an_option`. Recording an interview as held or missed before it starts gets 409 `too_early`. A held
introduction gets 409 `held` from its options, a move, another report or the withdrawal of its slot.

### Reading a household's history
Each entry in a history has the `outcome` `postponement`, `refusal`, `loss`, `collection`, `introduction`,
`moved_introduction`, `moved_collection`, `missed_introduction`, `missed_collection` or `correction`. A
miss that postpones the diary is followed by a `postponement`. Each correction of a `back_on` adds a
`correction`, even if it changes nothing, with the date that the diary was postponed from.

Each interview that a withdrawal or a dismissal moves adds `moved_introduction` or `moved_collection`, in
that order, by the caller and with the diary's date. Its note is "The slot was withdrawn." or "The
interviewer left."

### Dismissing staff
When you dismiss an interviewer, colleagues take the interviews that haven't started, and a diary that
they can't cover is postponed. So have a successor offer their slots first. A diary that can't be covered
stays booked for a supervisor to collect if its day has begun, as does one whose collection has started
or is overdue.

Dismissing a supervisor or an admin stops every password that they set, by adding an account or resetting
it, and ends those accounts' sessions. It leaves alone one that its owner has since changed, or that someone
else has since reset. A stopped password is refused as a wrong one is. Its owner keeps their slots and
bookings, and can sign in again once a higher role sets a new one.

The service can't tell who set a password before it began to record that, or who really changed one
from inside an account. It counts both as the owner's own, so a dismissal doesn't stop them. Reset any
that a leaver may know.

### Replacing an admin
1. Stop the server, and start it with a new `ADMIN_NAME` and `ADMIN_PASSWORD`. The name has to be one that
   no account has ever had, or nobody is added. The new admin outranks all earlier ones.
2. Sign in as the new admin, find the earlier one's `id` in `GET /staff`, and send `DELETE /staff/:id`.
   Until then they keep their access. If they've only forgotten their password, reset it instead.
3. Set new passwords for the accounts in the reply's `needs_password`.

Starting the server with the name of an existing account changes neither its password nor its role, and
doesn't let a dismissed admin back in. An admin who tries to dismiss or reset themselves, or a later
admin, gets 403 `outranked`.

## How sure each rule is

The brief has four rules.
1. **A postponed diary keeps its day of the week and stays within its season.** This is proved for every
   route: a diary never moves except to a later date of the same weekday and season, even if its
   `back_on` is corrected.
2. **All members of a household share one diary date.** This is true by the types: a household has one
   diary date, and its members have none of their own.
3. **No date is confirmed without both interviews.** By the types, a booking has both. It's proved for
   every route that each booked household has its own slot for each of them, and that no other slot is
   taken. The slot's interviewer may have left since. That the interviews are 1 to 7 days before and 1 to
   3 days after is checked at every change.
4. **Each household counts once toward the targets.** This is proved of the function that counts: it has
   each of the region's households that's booked or collected on that kind of day, once. That the routes
   call it with the right data, use its answer and keep count during a batch is only tested.

The proofs trust the store, and trust sign-in to say who is calling. They start from an empty server,
so they wouldn't mend data that was already wrong. Two things that they rest on are only tested: that
valid requests are accepted at all, and that a region's date and time are read correctly from the clock.

### Proved for every route
- A household that has had a date is never removed.
- A diary is collected only after the day that it's booked for.
- A collection, a refusal or a loss is final, and only a supervisor records a loss.
- History is never rewritten. While a diary keeps its date, each interview that changes its slot adds an
  entry. What that entry says, and that the other outcomes are added, are only tested.
- An introduction is recorded as held only once it's booked and has started.
- A held introduction stays held, in the same slot, while its diary stays booked for that date. For a
  withdrawal, a miss or a handover, this is checked on every call.
- A diary keeps its `back_on` while it stays booked for the same date, and when it goes from `postponed`
  to `booked`. That the `back_on` you send or correct is the one that's saved and shown, and that a
  later postponement drops it, are only tested.
- A household's address, members and history are read from the store only for a supervisor, or an
  interviewer who is booked with it. Only they can change those, or its diary.
- Removing a household removes its address and members. They aren't erased at once: the data files, and
  a reply that's kept for an `Idempotency-Key`, can hold them for a day or two.
- Only a supervisor, or the interviewer whose slot it is, offers or withdraws one. A leaver's slots
  are the exception, since they go as they're freed.
- Only supervisors change regions, seasons, targets and who works in each region. Who may add an
  account, reset its password or lock it is only tested.
- A slot that's offered ends at least 15 minutes after it starts, on the region's clocks. Shorter ones
  in older data stay.
- The record of who set a password never names anyone but the caller who saved it. Only the account's
  owner or a supervisor clears it. That every password gets this record, and that a dismissal stops the
  right ones, are only tested.

### Proved of one function
That the routes call each of these with the right data, and use its answer, is only tested.
- The list of a diary's possible replacements has every later date of its weekday and season, in order.
  That the diary gets the first one that can be booked is only tested, since the search skips the dates
  that it has ruled out.
- A target is read for the right weekday.
- Among the dates still open in a batch, the one chosen is on a kind of day that has met the smallest
  share of its target. Listing those dates, keeping their counts during the batch, and breaking ties so
  as to spread them over the weeks are only tested.
- A search for interviews finds only free slots. That it finds the best, or any, is only tested.
- Moving an interview to a slot that the caller chooses keeps the diary's date and its other interview.
- That slot passes as an option only if it's free, in the interview's window, after today and not before
  any `back_on`. It has to be a current interviewer's in that region, and the caller's own unless they're
  a supervisor. That every such slot is listed and accepted is only tested.
- A missed introduction never stays in the slot where it was missed. A missed collection changes neither
  the diary's date nor its introduction. Which slot takes the interview, and that a diary is postponed
  only if none can, are only tested.
- Asking to see another interviewer's household gets the same refusal as if it didn't exist. Who lives
  there changes nothing that's shown of any other. The other routes are only tested for leaks.

### Checked at every change
A change that fails one of these checks saves nothing.
- No interview is booked for the region's today or earlier.
- No interview is before its diary's `back_on`. Nor does a postponement that drops a `back_on` book one
  before it.
- An interviewer's slots don't overlap. Each interview has its own slot, so nor do their interviews.
- A slot is offered and booked only for a current interviewer, in their own region.
- No first date goes over its target.
- No date is in two seasons, and a season that has diaries stays as it is.

### Only tested
- A batch goes in a random order, and a date that one household's `back_on` rules out is still open to
  the others.
- A dismissal keeps the right diaries, and postpones none that the free slots could cover.
- The reports and the overdue lists are right, and the limits above are kept.
- Accounts work, the right admin outranks another, and only the right callers may read each route.

The tests include a slow model of the rules, handovers against every way of sharing out the slots,
shortfalls and the spread over weeks on drawn surveys, passwords and admins on drawn histories, generated
requests, every route as every kind of caller, both sides of a region's midnight, races, crashes and disk
faults. test/large.py runs the built server at the limits of each request, and test/old_data.py runs it
on data that earlier builds saved.

`stet prove --thorough` runs the proofs, and `stet test --thorough --scripts` runs the tests. The search
of generated requests has 128 seeds, and that command tries the first 48. `slow/other_seeds.py` tries the
other 80. That takes about half an hour, so it's run by hand.
