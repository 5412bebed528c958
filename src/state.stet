// The stored data. rules.stet has the rules that every change to it has to follow.
import json { Json }
import time { Date, TimeOfDay }
import tzdata
import zone { LocalTime }
import server/private_rows { Private }
import server/saved_state { Tx }
import server/store
import ./calendar { Season, Targets, Weekday }
import ./diary { Booking, Diary, Interview, SlotKey }
import ./rules

// Accounts' roles. A higher one includes the lower ones.
pub const supervisor_role = 1
pub const admin_role = 2  // the first admin's, since each later one's is higher

// Every date and time of day in a region is on the clocks of its time zone.
pub data Region { time_zone: Text }

// Someone who visits the households of one region. An account that has left has no such row.
pub data Interviewer { region: Text }

// A time for one interview. It's free until it has the id of a household.
pub data Slot { region: Text, ends: TimeOfDay, household: Text? = none }

pub data SlotIndexes { free: store.Index<(Text, Date, TimeOfDay)> }  // by region and start

pub SlotIndexes is store.Indexes<SlotKey, Slot> {
  fn add_keys(edit self, key: SlotKey, slot: Slot) {
    if slot.household is none { @free.add((slot.region, key.1, key.2)) }
  }
}

// Households get their dates in the order of `lot`, which is drawn at random. A sample is often
// listed street by street, and in that order each street would end up in one season.
pub data Household { region: Text, lot: Int, diary: Diary = :waiting }

// Every count comes from these, so there's no total to keep in step with the households.
pub data HouseholdIndexes {
  region: store.Index<Text>,
  queue: store.Index<(Text, Text, Int)>,         // by region, status and lot
  tally: store.Index<(Text, Text, Text, Text)>,  // by season, region, weekday and status
  counted: store.Index<(Text, Text, Text)>,      // by season, region and weekday
  counted_on: store.Index<(Text, Date)>,         // by region and date
  due: store.Index<(Text, Text, Text, Date)>,    // by season, region, weekday and collection date
}

pub HouseholdIndexes is store.Indexes<Text, Household> {
  fn add_keys(edit self, _id: Text, household: Household) {
    Household { region, lot, diary } = household
    @region.add(region)
    @queue.add((region, diary.status().name, lot))
    if diary.day() is some(day) {
      @tally.add((day.season.name, region, Weekday.of(day.date).name, diary.status().name))
    }

    if diary.counted_day() is some(day) {
      @counted.add((day.season.name, region, Weekday.of(day.date).name))
      @counted_on.add((region, day.date))
    }

    if diary is :booked(Booking { day, collection, .. }) {
      @due.add((day.season.name, region, Weekday.of(day.date).name, collection.date))
    }
  }
}

// Who lives where. Its row's owner is the household's id.
pub data Contact { address: Text, members: List<Text> }

pub type Outcome is Json =
  | postponement
  | refusal
  | collection
  | loss
  | moved_introduction
  | moved_collection
  | introduction
  | missed_introduction
  | missed_collection
  | correction

// An entry in a household's history, with the diary date that it was about. It's private, as a
// contact is.
pub data Event { outcome: Outcome, date: Date?, note: Text, by: Text, at: Moment }

pub data SetterIndexes { setter: store.Index<Text> }

pub SetterIndexes is store.Indexes<Text, Text> {
  fn add_keys(edit self, _account: Text, setter: Text) { @setter.add(setter) }
}

pub type State {
  pub regions: store.Table<Text, Region> = store.Table(),            // by name
  pub interviewers: store.Table<Text, Interviewer> = store.Table(),  // by account id
  pub seasons: store.Table<Text, Season> = store.Table(),            // by name
  pub targets: store.Table<(Text, Text), Targets> = store.Table(),   // by season and region
  pub slots: store.Table<SlotKey, Slot, store.InMemory, SlotIndexes> = store.Table(),
  // by serial number
  pub households: store.Table<Text, Household, store.InMemory, HouseholdIndexes> = store.Table(),
  pub contacts: store.Table<Text, Private<Contact>> = store.Table(),     // by household
  pub events: store.Table<(Text, Int), Private<Event>> = store.Table(),  // by household, from 0
  // Who set each account's password, by account id. One that's its owner's own has no row.
  pub password_setters: store.Table<Text, Text, store.InMemory, SetterIndexes> = store.Table(),
}

pub State is store.Tables

pub const database = saved_state.Database<State>.new()

pub fn State.seasons_in_order(self) -> List<Season> {
  @seasons.all().values().sorted_by(season => season.first)
}

// What the clocks of a region show. Regions are never removed.
pub fn State.local_time(self, region: Str, now: Moment) -> LocalTime {
  name = @regions.get(region)?.time_zone else panic("a stored row names a missing region")
  (tzdata.load(name) else panic("a region's time zone was checked")).to_local(now)
}

pub fn State.has_left(self, interviewer: Str) -> Bool { not @interviewers.has(interviewer) }

// The region and booking of a household that's known to be booked.
pub fn State.booking_of(self, id: Str) -> (Text, Booking) {
  household = @households.get(id) else panic("a slot names an enrolled household")
  (household.region, household.diary.booking() else panic("only a booked household has slots"))
}

spec fn counts_toward(household: Household, season: Str, region: Str, weekday: Weekday) -> Bool {
  day = match household.diary {
    :booked(booking) => booking.day
    :collected(kept) => kept
    :waiting | :postponed(_) | :refused(_) | :lost(_) => return false
  }

  household.region == region
    and day.season.name == season
    and day.date.weekday() == Int(weekday) + 1
}

// How many households count toward the region's target for this kind of day.
pub fn State.counted(self, season: Str, region: Str, weekday: Weekday) -> Size {
  // It's the size of a set of households, so none is counted twice.
  spec rows = @households.rows_with(it => it.counted, (season, region, weekday.name))
  claim result == min(rows.size(), 1 << 50)
  claim every id: Text {
    rows.has(id)
      == (@households.row(id) is some(household)
        and counts_toward(household, season, region, weekday))
  }

  @households.count_by(it => it.counted, (season, region, weekday.name))
}

pub fn State.is_season_in_use(self, season: Str) -> Bool {
  @households.all_by(it => it.tally).under(season).limit(1).count() > 0
}

pub spec fn State.history_size(self, id: Str) -> Int { @events.count_in(:under(id)) }

// Nothing has changed, except that this household's history may be longer.
pub spec fn only_adds_history(before: State, after: State, id: Str) -> Bool {
  identical(after, State { ..before, events: after.events })
    and every other: Text { after.history_size(other) >= before.history_size(other) }
    and every key: (Text, Int) {
      identical(after.events.row(key), before.events.row(key))
        or (key.0 == id
          and before.events.row(key) is none
          and after.events.row(key)?.owner == some(id))
    }
}

pub fn State.record(edit self, tx: Tx, id: Str, outcome: Outcome, date: Date?, note: Str) {
  claim only_adds_history(old self, self, id)
  claim @history_size(id) == (old self).history_size(id) + 1

  event = Event { outcome, date, note, by: tx.user_id, at: tx.now }
  @events.insert((id, @events.count_under(id)), Private(id, event))
}

// Slots are stored in order and apart, so only the two next to this key could overlap it.
pub fn State.overlaps_another_slot(self, key: SlotKey, ends: TimeOfDay) -> Bool {
  (interviewer, date, starts) = key
  earlier = @slots.all().under((interviewer, date)).before(key).reversed().limit(1).values()
  later = @slots.all().under((interviewer, date)).after(key).limit(1).keys()
  earlier.any(slot => slot.ends > starts) or later.any(next => next.2 < ends)
}

// The interview's interviewer has a slot from its start to its end, which is held for this
// household.
pub spec fn State.holds(self, id: Str, interview: Interview) -> Bool {
  @slots.row((interview.interviewer, interview.date, interview.starts)) is some(slot)
    and slot.household is some(holder)
    and holder == id
    and slot.ends == interview.ends
}

// No date is confirmed without both interviews. A slot names one household, so none is shared.
spec fn State.has_all_interviews(self) -> Bool {
  every id: Text {
    if @households.row(id) is some(household) and household.diary is :booked(booking) {
      @holds(id, booking.introduction) and @holds(id, booking.collection)
    }
  }
}

spec fn is_at(interview: Interview, key: SlotKey) -> Bool {
  (interview.interviewer, interview.date, interview.starts) == key
}

// No slot is held for a household that has moved, or whose diary is closed.
spec fn State.wastes_no_slot(self) -> Bool {
  every key: SlotKey {
    if @slots.row(key) is some(slot) and slot.household is some(id) {
      @households.row(id)?.diary is some(:booked(booking))
        and (is_at(booking.introduction, key) or is_at(booking.collection, key))
    }
  }
}

// What's true of a new server, and is kept true by every change.
pub spec fn State.is_valid(self) -> Bool { @has_all_interviews() and @wastes_no_slot() }

pub proof fn new_state_is_valid() { claim State {}.is_valid() }

pub State is saved_state.Stored {
  keeps_members = true

  fn rules(before: State, after: State, edit tx: Tx) {
    // A new table won't compile until it's listed here, as a reminder to give it rules.
    State {
      regions: _,
      interviewers: _,
      seasons: _,
      targets: _,
      slots: _,
      households: _,
      contacts: _,
      events: _,
      password_setters: _,
    } = after

    rules.check_design(before, after, edit tx)
    rules.check_passwords(before, after, edit tx)
    rules.check_privacy(before, after, edit tx)
    rules.check_diaries(before, after, edit tx)
    rules.check_interviews(before, after, edit tx)
    rules.check_history(before, after, edit tx)
    rules.check_slots(before, after, edit tx)
    if not tx.skips_proof {
      proved require if before.is_valid() { after.is_valid() }
    }
  }
}
