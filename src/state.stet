// The stored data, and the rules that every change to it has to follow.
import json { Json }
import time { Date, TimeOfDay }
import tzdata
import zone { LocalTime }
import server/private_rows { Private }
import server/saved_state { Tx }
import server/store
import ./calendar { Season, Targets, Weekday }
import ./diary { Booking, Diary, Interview, SlotKey, is_upcoming }

// Accounts' roles. A higher one includes the lower ones.
pub const supervisor_role = 1
pub const admin_role = 2  // the first admin's, since each later one's is higher

// Every date and time of day in a region is on the clocks of its time zone.
pub data Region { time_zone: Text }

// Someone who visits the households of one region. An account that has left has no such row.
pub data Interviewer { region: Text }

// A time for one interview. It's free until it has the id of a household.
pub data Slot { region: Text, ends: TimeOfDay, household: Text? = none }

pub data SlotIndexes { free: store.Index<(Text, Date, TimeOfDay)> }  // by region and start

pub SlotIndexes is store.Indexes<SlotKey, Slot> {
  fn add_keys(edit self, key: SlotKey, slot: Slot) {
    if slot.household is none { @free.add((slot.region, key.1, key.2)) }
  }
}

// Households get their dates in the order of `lot`, which is drawn at random. A sample is often
// listed street by street, and in that order each street would end up in one season.
pub data Household { region: Text, lot: Int, diary: Diary = :waiting }

// Every count comes from these, so there's no total to keep in step with the households.
pub data HouseholdIndexes {
  region: store.Index<Text>,
  queue: store.Index<(Text, Text, Int)>,         // by region, status and lot
  tally: store.Index<(Text, Text, Text, Text)>,  // by season, region, weekday and status
  counted: store.Index<(Text, Text, Text)>,      // by season, region and weekday
  counted_on: store.Index<(Text, Date)>,         // by region and date
  due: store.Index<(Text, Text, Text, Date)>,    // by season, region, weekday and collection date
}

pub HouseholdIndexes is store.Indexes<Text, Household> {
  fn add_keys(edit self, _id: Text, household: Household) {
    Household { region, lot, diary } = household
    @region.add(region)
    @queue.add((region, diary.status().name, lot))
    if diary.day() is some(day) {
      @tally.add((day.season.name, region, Weekday.of(day.date).name, diary.status().name))
    }

    if diary.counted_day() is some(day) {
      @counted.add((day.season.name, region, Weekday.of(day.date).name))
      @counted_on.add((region, day.date))
    }

    if diary is :booked(Booking { day, collection, .. }) {
      @due.add((day.season.name, region, Weekday.of(day.date).name, collection.date))
    }
  }
}

// Who lives where. Its row's owner is the household's id.
pub data Contact { address: Text, members: List<Text> }

pub type Outcome is Json =
  | postponement
  | refusal
  | collection
  | loss
  | moved_introduction
  | moved_collection
  | introduction
  | missed_introduction
  | missed_collection
  | correction

// An entry in a household's history, with the diary date that it was about. It's private, as a
// contact is.
pub data Event { outcome: Outcome, date: Date?, note: Text, by: Text, at: Moment }

pub data SetterIndexes { setter: store.Index<Text> }

pub SetterIndexes is store.Indexes<Text, Text> {
  fn add_keys(edit self, _account: Text, setter: Text) { @setter.add(setter) }
}

pub type State {
  pub regions: store.Table<Text, Region> = store.Table(),            // by name
  pub interviewers: store.Table<Text, Interviewer> = store.Table(),  // by account id
  pub seasons: store.Table<Text, Season> = store.Table(),            // by name
  pub targets: store.Table<(Text, Text), Targets> = store.Table(),   // by season and region
  pub slots: store.Table<SlotKey, Slot, store.InMemory, SlotIndexes> = store.Table(),
  // by serial number
  pub households: store.Table<Text, Household, store.InMemory, HouseholdIndexes> = store.Table(),
  pub contacts: store.Table<Text, Private<Contact>> = store.Table(),     // by household
  pub events: store.Table<(Text, Int), Private<Event>> = store.Table(),  // by household, from 0
  // Who set each account's password, by account id. One that's its owner's own has no row.
  pub password_setters: store.Table<Text, Text, store.InMemory, SetterIndexes> = store.Table(),
}

pub State is store.Tables

pub const database = saved_state.Database<State>.new()

pub fn State.seasons_in_order(self) -> List<Season> {
  @seasons.all().values().sorted_by(season => season.first)
}

// What the clocks of a region show. Regions are never removed.
pub fn State.local_time(self, region: Str, now: Moment) -> LocalTime {
  name = @regions.get(region)?.time_zone else panic("a stored row names a missing region")
  (tzdata.load(name) else panic("a region's time zone was checked")).to_local(now)
}

pub fn State.has_left(self, interviewer: Str) -> Bool { not @interviewers.has(interviewer) }

// The region and booking of a household that's known to be booked.
pub fn State.booking_of(self, id: Str) -> (Text, Booking) {
  household = @households.get(id) else panic("a slot names an enrolled household")
  (household.region, household.diary.booking() else panic("only a booked household has slots"))
}

spec fn counts_toward(household: Household, season: Str, region: Str, weekday: Weekday) -> Bool {
  day = match household.diary {
    :booked(booking) => booking.day
    :collected(kept) => kept
    :waiting | :postponed(_) | :refused(_) | :lost(_) => return false
  }

  household.region == region
    and day.season.name == season
    and day.date.weekday() == Int(weekday) + 1
}

// How many households count toward the region's target for this kind of day.
pub fn State.counted(self, season: Str, region: Str, weekday: Weekday) -> Size {
  // It's the size of a set of households, so none is counted twice.
  spec rows = @households.rows_with(it => it.counted, (season, region, weekday.name))
  claim result == min(rows.size(), 1 << 50)
  claim every id: Text {
    rows.has(id)
      == (@households.row(id) is some(household)
        and counts_toward(household, season, region, weekday))
  }

  @households.count_by(it => it.counted, (season, region, weekday.name))
}

pub fn State.is_season_in_use(self, season: Str) -> Bool {
  @households.all_by(it => it.tally).under(season).limit(1).count() > 0
}

pub spec fn State.history_size(self, id: Str) -> Int { @events.count_in(:under(id)) }

fn State.count_entries(self, id: Str) -> Int {
  claim result == @history_size(id)

  @events.count_under(id)
}

// Nothing has changed, except that this household's history may be longer.
pub spec fn only_adds_history(before: State, after: State, id: Str) -> Bool {
  identical(after, State { ..before, events: after.events })
    and every other: Text { after.history_size(other) >= before.history_size(other) }
    and every key: (Text, Int) {
      identical(after.events.row(key), before.events.row(key))
        or (key.0 == id
          and before.events.row(key) is none
          and after.events.row(key)?.owner == some(id))
    }
}

pub fn State.record(edit self, tx: Tx, id: Str, outcome: Outcome, date: Date?, note: Str) {
  claim only_adds_history(old self, self, id)
  claim @history_size(id) == (old self).history_size(id) + 1

  event = Event { outcome, date, note, by: tx.user_id, at: tx.now }
  @events.insert((id, @events.count_under(id)), Private(id, event))
}

fn State.is_booked_with(self, id: Str, interviewer: Str) -> Bool {
  claim result
    == (@households.row(id)?.diary is some(:booked(booking))
      and (booking.introduction.interviewer == interviewer
        or booking.collection.interviewer == interviewer))

  @households.get(id)?.diary.has_interviewer(interviewer) else false
}

fn State.holder(self, slot: SlotKey) -> Text? { @slots.get(slot)?.household }

// Slots are stored in order and apart, so only the two next to this key could overlap it.
pub fn State.overlaps_another_slot(self, key: SlotKey, ends: TimeOfDay) -> Bool {
  (interviewer, date, starts) = key
  earlier = @slots.all().under((interviewer, date)).before(key).reversed().limit(1).values()
  later = @slots.all().under((interviewer, date)).after(key).limit(1).keys()
  earlier.any(slot => slot.ends > starts) or later.any(next => next.2 < ends)
}

// The interview's interviewer has a slot from its start to its end, which is held for this
// household.
pub spec fn State.holds(self, id: Str, interview: Interview) -> Bool {
  @slots.row((interview.interviewer, interview.date, interview.starts)) is some(slot)
    and slot.household is some(holder)
    and holder == id
    and slot.ends == interview.ends
}

// No date is confirmed without both interviews. A slot names one household, so none is shared.
spec fn State.has_all_interviews(self) -> Bool {
  every id: Text {
    if @households.row(id) is some(household) and household.diary is :booked(booking) {
      @holds(id, booking.introduction) and @holds(id, booking.collection)
    }
  }
}

spec fn is_at(interview: Interview, key: SlotKey) -> Bool {
  (interview.interviewer, interview.date, interview.starts) == key
}

// No slot is held for a household that has moved, or whose diary is closed.
spec fn State.wastes_no_slot(self) -> Bool {
  every key: SlotKey {
    if @slots.row(key) is some(slot) and slot.household is some(id) {
      @households.row(id)?.diary is some(:booked(booking))
        and (is_at(booking.introduction, key) or is_at(booking.collection, key))
    }
  }
}

// What's true of a new server, and is kept true by every change.
pub spec fn State.is_valid(self) -> Bool { @has_all_interviews() and @wastes_no_slot() }

pub proof fn new_state_is_valid() { claim State {}.is_valid() }

pub State is saved_state.Stored {
  keeps_members = true

  fn rules(before: State, after: State, edit tx: Tx) {
    // A new table won't compile until it's listed here.
    State {
      regions,
      interviewers,
      seasons,
      targets,
      slots,
      households,
      contacts,
      events,
      password_setters,
    } = after

    is_supervisor = tx.role >= supervisor_role
    same_design = regions.all_changes(before.regions, (_, _, _) => false)
      and interviewers.all_changes(before.interviewers, (_, _, _) => false)
      and seasons.all_changes(before.seasons, (_, _, _) => false)
      and targets.all_changes(before.targets, (_, _, _) => false)
    kept_design =
      tx.keeps_rule("only a supervisor changes the survey's design", is_supervisor or same_design)
    proved require kept_design

    true_setters = password_setters.all_changes(before.password_setters, (account, _, saved) => {
      if saved is some(setter) {
        setter == tx.user_id
      } else {
        is_supervisor or account == tx.user_id
      }
    })

    kept_setters = tx.keeps_rule(
      "a password is put down to whoever sets it, until its owner or a supervisor replaces it",
      true_setters,
    )
    proved require kept_setters

    seasons_apart = seasons.all_changes(before.seasons, (name, _, saved) => {
      season = saved else return true
      seasons.all().all(other => other.key() == name or not other.value().overlaps(season))
    })

    tx.guard_rule("no date is in two seasons", seasons_apart)

    seasons_kept =
      seasons.all_changes(before.seasons, (name, _, _) => not after.is_season_in_use(name))
    tx.guard_rule("a season that has diaries stays as it is", seasons_kept)

    within_target = households.all_changes(before.households, (_, earlier, saved) => {
      household = saved else return true
      day = household.diary.day() else return true
      if earlier?.diary.day() is not none { return true }
      (season, weekday) = (day.season.name, Weekday.of(day.date))
      target = targets.get((season, household.region))?.on(weekday) else 0
      seasons.get(season) == some(day.season)
        and after.counted(season, household.region, weekday) <= target
    })

    tx.guard_rule("a first date is on a kind of day that's short of its target", within_target)

    slots_apart = slots.all_changes(before.slots, (key, _, saved) => {
      slot = saved else return true
      not after.overlaps_another_slot(key, slot.ends)
    })

    tx.guard_rule("an interviewer's slots don't overlap", slots_apart)

    // A shorter one that was saved before this rule can still be booked, freed and withdrawn.
    long_enough = slots.all_changes(before.slots, ((_, _, starts), earlier, saved) => {
      slot = saved else return true
      earlier?.ends == some(slot.ends)
        or slot.ends.ms_since_midnight() - starts.ms_since_midnight() >= 15 * 60_000
    })

    kept_length = tx.keeps_rule("a slot that's offered lasts at least 15 minutes", long_enough)
    proved require kept_length

    // Any booking may take or free a slot, and a leaver's slot goes once it's freed.
    own_slots = slots.all_changes(before.slots, ((interviewer, _, _), earlier, saved) => {
      is_supervisor
        or interviewer == tx.user_id
        or saved?.ends == earlier?.ends
        or (saved is none and not interviewers.has(interviewer))
    })

    kept_own_slots =
      tx.keeps_rule("only a supervisor or its interviewer offers or withdraws a slot", own_slots)
    proved require kept_own_slots

    own_households = households.all_changes(before.households, (_, earlier, _) => {
      is_supervisor or (earlier?.diary.has_interviewer(tx.user_id) else false)
    })

    kept_own_households =
      tx.keeps_rule("only a supervisor or its interviewer changes a household", own_households)
    proved require kept_own_households

    // A private row's owner decides who can read it, so it has to be the row's own household.
    own_contacts = contacts.all_changes(before.contacts, (id, _, saved) => {
      (is_supervisor or before.is_booked_with(id, tx.user_id))
        and (saved is none or saved?.owner == some(id))
    })

    own_events = events.all_changes(before.events, ((id, _), _, saved) => {
      (is_supervisor or before.is_booked_with(id, tx.user_id))
        and (saved is none or saved?.owner == some(id))
    })

    kept_own_records = tx.keeps_rule(
      "only a supervisor or its interviewer writes a household's private rows",
      own_contacts and own_events,
    )
    proved require kept_own_records

    forgets_contact = households.all_changes(before.households, (id, _, saved) => {
      saved is not none or not contacts.has(id)
    })

    kept_forgetting = tx.keeps_rule("a removed household's contact goes with it", forgets_contact)
    proved require kept_forgetting

    stays_closed = households.all_old_rows(
      before.households,
      household => household.diary is :waiting | :booked(_) | :postponed(_),
    )
    kept_closed = tx.keeps_rule("a collection, a refusal or a loss is final", stays_closed)
    proved require kept_closed

    loses_none = households.all_changes(before.households, (_, _, saved) => {
      saved?.diary is not some(:lost(_))
    })

    kept_losses = tx.keeps_rule("only a supervisor records a loss", is_supervisor or loses_none)
    proved require kept_losses

    keeps_kind = households.all_changes(before.households, (_, earlier, saved) => {
      old_day = earlier?.diary.day() else return true
      new_day = saved?.diary.day() else return false
      saved?.region == earlier?.region and (new_day == old_day or new_day.can_replace(old_day))
    })

    kept_kind =
      tx.keeps_rule("a diary only moves to a later date of the same weekday and season", keeps_kind)
    proved require kept_kind

    collected_in_time = households.all_changes(before.households, (_, earlier, saved) => {
      household = saved else return true
      :collected(day) = household.diary else return true
      earlier?.diary.booking()?.day == some(day)
        and day.date < after.local_time(household.region, tx.now).date
    })

    kept_in_time =
      tx.keeps_rule("a diary is collected only after its booked day", collected_in_time)
    proved require kept_in_time

    held_in_time = households.all_changes(before.households, (_, earlier, saved) => {
      household = saved else return true
      booking = household.diary.booking() else return true
      if not booking.is_introduced { return true }
      was = earlier?.diary.booking() else return false
      now = after.local_time(household.region, tx.now)
      was.introduction == booking.introduction
        and (was.is_introduced or not is_upcoming(was.introduction.slot(), now))
    })

    kept_held_in_time =
      tx.keeps_rule("an introduction is held only once it's booked and has started", held_in_time)
    proved require kept_held_in_time

    stays_held = households.all_changes(before.households, (_, earlier, saved) => {
      was = earlier?.diary.booking() else return true
      booking = saved?.diary.booking() else return true
      if not was.is_introduced or booking.day.date != was.day.date { return true }
      booking.is_introduced and booking.introduction == was.introduction
    })

    kept_held =
      tx.keeps_rule("a held introduction stays while its diary keeps its date", stays_held)
    proved require kept_held

    gives_notice = households.all_changes(before.households, (_, earlier, saved) => {
      household = saved else return true
      booking = household.diary.booking() else return true
      today = after.local_time(household.region, tx.now).date
      [booking.introduction, booking.collection].all(interview => {
        interview.date > today or (earlier?.diary.uses_slot(interview.slot()) else false)
      })
    })

    tx.guard_rule("no interview is booked for today or earlier", gives_notice)

    // This goes by the earlier `back_on` too, so dropping it can't bring an interview forward.
    finds_home = households.all_changes(before.households, (_, earlier, saved) => {
      booking = saved?.diary.booking() else return true
      [earlier?.diary.back_on(), booking.back_on].all(back_on => {
        back = back_on else return true
        booking.introduction.date >= back and booking.collection.date >= back
      })
    })

    tx.guard_rule("no interview is booked before its household is back", finds_home)

    keeps_back_on = households.all_changes(before.households, (_, earlier, saved) => {
      booking = saved?.diary.booking() else return true
      match earlier?.diary {
        some(:booked(was)) => booking.back_on == was.back_on or booking.day.can_replace(was.day)
        some(:postponed(was)) => booking.back_on == was.back_on
        else => true
      }
    })

    kept_back_on =
      tx.keeps_rule("a diary keeps its back_on until it's postponed again", keeps_back_on)
    proved require kept_back_on

    kept_history =
      tx.keeps_rule("history is never rewritten", events.all_old_rows(before.events, _ => false))
    proved require kept_history

    // What an entry says is private, so this can only count them.
    records_moves = households.all_changes(before.households, (id, earlier, saved) => {
      was = earlier?.diary.booking() else return true
      booking = saved?.diary.booking() else return true
      booking.day.date != was.day.date
        or after.count_entries(id) - before.count_entries(id) >= booking.moves_since(was)
    })

    kept_moves = tx.keeps_rule("each interview that moves adds to the history", records_moves)
    proved require kept_moves

    is_staffed = slots.all_changes(before.slots, ((interviewer, _, _), _, new_slot) => {
      slot = new_slot else return true
      if slot.household is some(id) and households.get(id)?.region != some(slot.region) {
        return false
      }

      interviewers.get(interviewer)?.region == some(slot.region)
    })

    tx.guard_rule("a slot is offered and booked only in its interviewer's region", is_staffed)

    // A slot names only one household, so these two also keep it from being booked twice.
    has_interviews = households.all_changes(before.households, (id, _, household) => {
      booking = household?.diary.booking() else return true
      after.holder(booking.introduction.slot()) == some(id)
        and after.holder(booking.collection.slot()) == some(id)
    })

    tx.guard_rule("a date is confirmed only with both of its slots", has_interviews)

    keeps_interviews = slots.all_changes(before.slots, (key, old_slot, new_slot) => {
      id = old_slot?.household else return true
      new_slot?.household == some(id) or not (households.get(id)?.diary.uses_slot(key) else false)
    })

    tx.guard_rule("a confirmed date keeps both of its slots", keeps_interviews)

    // Those two checks are still made, since this proof says nothing of data that's already wrong.
    if not tx.skips_proof {
      proved require if before.is_valid() { after.is_valid() }
    }
  }
}
