// The rules that every change to the stored data has to pass, by subject. `State.rules` calls each
// function here. Every rule is checked at every change, and one that's followed by a
// `proved require` is also proved for every route.
import server/saved_state { Tx }
import ./calendar { Weekday }
import ./diary { SlotKey, is_upcoming }
import ./state { State, supervisor_role }

// The survey's regions, interviewers, seasons and targets.
pub fn check_design(before: State, after: State, edit tx: Tx) {
  State { regions, interviewers, seasons, targets, households, .. } = after
  is_supervisor = tx.role >= supervisor_role

  same_design = regions.all_changes(before.regions, (_, _, _) => false)
    and interviewers.all_changes(before.interviewers, (_, _, _) => false)
    and seasons.all_changes(before.seasons, (_, _, _) => false)
    and targets.all_changes(before.targets, (_, _, _) => false)
  design_rule =
    tx.keeps_rule("only a supervisor changes the survey's design", is_supervisor or same_design)
  proved require design_rule

  seasons_apart = seasons.all_changes(before.seasons, (name, _, saved) => {
    season = saved else return true
    seasons.all().all(other => other.key() == name or not other.value().overlaps(season))
  })

  tx.guard_rule("no date is in two seasons", seasons_apart)

  only_unused_seasons =
    seasons.all_changes(before.seasons, (name, _, _) => not after.is_season_in_use(name))
  tx.guard_rule("a season that has diaries stays as it is", only_unused_seasons)

  within_target = households.all_changes(before.households, (_, earlier, saved) => {
    household = saved else return true
    day = household.diary.day() else return true
    if earlier?.diary.day() is not none { return true }
    (season, weekday) = (day.season.name, Weekday.of(day.date))
    target = targets.get((season, household.region))?.on(weekday) else 0
    seasons.get(season) == some(day.season)
      and after.counted(season, household.region, weekday) <= target
  })

  tx.guard_rule("a first date is on a kind of day that's short of its target", within_target)
}

// The record of who set each password, which a dismissal goes by.
pub fn check_passwords(before: State, after: State, edit tx: Tx) {
  State { password_setters, .. } = after
  is_supervisor = tx.role >= supervisor_role

  names_the_setter = password_setters.all_changes(before.password_setters, (account, _, saved) => {
    if saved is some(setter) {
      setter == tx.user_id
    } else {
      is_supervisor or account == tx.user_id
    }
  })

  setter_rule = tx.keeps_rule(
    "a password is put down to whoever sets it, until its owner or a supervisor replaces it",
    names_the_setter,
  )
  proved require setter_rule
}

// Who may change a household, and what's kept of who lives there.
pub fn check_privacy(before: State, after: State, edit tx: Tx) {
  State { households, contacts, events, .. } = after
  is_supervisor = tx.role >= supervisor_role

  own_households = households.all_changes(before.households, (_, earlier, _) => {
    is_supervisor or (earlier?.diary.has_interviewer(tx.user_id) else false)
  })

  household_rule =
    tx.keeps_rule("only a supervisor or its interviewer changes a household", own_households)
  proved require household_rule

  // A private row's owner decides who can read it, so it has to be the row's own household.
  own_contacts = contacts.all_changes(before.contacts, (id, _, saved) => {
    (is_supervisor or is_booked_with(before, id, tx.user_id))
      and (saved is none or saved?.owner == some(id))
  })

  own_events = events.all_changes(before.events, ((id, _), _, saved) => {
    (is_supervisor or is_booked_with(before, id, tx.user_id))
      and (saved is none or saved?.owner == some(id))
  })

  private_row_rule = tx.keeps_rule(
    "only a supervisor or its interviewer writes a household's private rows",
    own_contacts and own_events,
  )
  proved require private_row_rule

  forgets_contact = households.all_changes(before.households, (id, _, saved) => {
    saved is not none or not contacts.has(id)
  })

  removal_rule = tx.keeps_rule("a removed household's contact goes with it", forgets_contact)
  proved require removal_rule
}

fn is_booked_with(state: State, id: Str, interviewer: Str) -> Bool {
  claim result
    == (state.households.row(id)?.diary is some(:booked(booking))
      and (booking.introduction.interviewer == interviewer
        or booking.collection.interviewer == interviewer))

  state.households.get(id)?.diary.has_interviewer(interviewer) else false
}

// How a diary may be postponed or closed.
pub fn check_diaries(before: State, after: State, edit tx: Tx) {
  State { households, .. } = after
  is_supervisor = tx.role >= supervisor_role

  stays_closed = households.all_old_rows(
    before.households,
    household => household.diary is :waiting | :booked(_) | :postponed(_),
  )
  closure_rule = tx.keeps_rule("a collection, a refusal or a loss is final", stays_closed)
  proved require closure_rule

  loses_none = households.all_changes(before.households, (_, _, saved) => {
    saved?.diary is not some(:lost(_))
  })

  loss_rule = tx.keeps_rule("only a supervisor records a loss", is_supervisor or loses_none)
  proved require loss_rule

  same_weekday_and_season = households.all_changes(before.households, (_, earlier, saved) => {
    old_day = earlier?.diary.day() else return true
    new_day = saved?.diary.day() else return false
    saved?.region == earlier?.region and (new_day == old_day or new_day.can_replace(old_day))
  })

  postponement_rule = tx.keeps_rule(
    "a diary only moves to a later date of the same weekday and season",
    same_weekday_and_season,
  )
  proved require postponement_rule

  collected_after_day = households.all_changes(before.households, (_, earlier, saved) => {
    household = saved else return true
    :collected(day) = household.diary else return true
    earlier?.diary.booking()?.day == some(day)
      and day.date < after.local_time(household.region, tx.now).date
  })

  collection_rule =
    tx.keeps_rule("a diary is collected only after its booked day", collected_after_day)
  proved require collection_rule
}

// When an interview is held, and the dates on which one may be booked.
pub fn check_interviews(before: State, after: State, edit tx: Tx) {
  State { households, .. } = after

  held_after_start = households.all_changes(before.households, (_, earlier, saved) => {
    household = saved else return true
    booking = household.diary.booking() else return true
    if not booking.is_introduced { return true }
    was = earlier?.diary.booking() else return false
    now = after.local_time(household.region, tx.now)
    was.introduction == booking.introduction
      and (was.is_introduced or not is_upcoming(was.introduction.slot(), now))
  })

  start_rule =
    tx.keeps_rule("an introduction is held only once it's booked and has started", held_after_start)
  proved require start_rule

  stays_held = households.all_changes(before.households, (_, earlier, saved) => {
    was = earlier?.diary.booking() else return true
    booking = saved?.diary.booking() else return true
    if not was.is_introduced or booking.day.date != was.day.date { return true }
    booking.is_introduced and booking.introduction == was.introduction
  })

  held_rule = tx.keeps_rule("a held introduction stays while its diary keeps its date", stays_held)
  proved require held_rule

  gives_notice = households.all_changes(before.households, (_, earlier, saved) => {
    household = saved else return true
    booking = household.diary.booking() else return true
    today = after.local_time(household.region, tx.now).date
    [booking.introduction, booking.collection].all(interview => {
      interview.date > today or (earlier?.diary.uses_slot(interview.slot()) else false)
    })
  })

  tx.guard_rule("no interview is booked for today or earlier", gives_notice)

  // This goes by the earlier `back_on` too, so dropping it can't bring an interview forward.
  finds_home = households.all_changes(before.households, (_, earlier, saved) => {
    booking = saved?.diary.booking() else return true
    [earlier?.diary.back_on(), booking.back_on].all(back_on => {
      back = back_on else return true
      booking.introduction.date >= back and booking.collection.date >= back
    })
  })

  tx.guard_rule("no interview is booked before its household is back", finds_home)

  same_back_on = households.all_changes(before.households, (_, earlier, saved) => {
    booking = saved?.diary.booking() else return true
    match earlier?.diary {
      some(:booked(was)) => booking.back_on == was.back_on or booking.day.can_replace(was.day)
      some(:postponed(was)) => booking.back_on == was.back_on
      else => true
    }
  })

  back_on_rule = tx.keeps_rule("a diary keeps its back_on until it's postponed again", same_back_on)
  proved require back_on_rule
}

// What each household's history has to hold.
pub fn check_history(before: State, after: State, edit tx: Tx) {
  State { households, events, .. } = after

  only_adds = events.all_old_rows(before.events, _ => false)
  rewriting_rule = tx.keeps_rule("history is never rewritten", only_adds)
  proved require rewriting_rule

  // What an entry says is private, so this can only count them.
  records_moves = households.all_changes(before.households, (id, earlier, saved) => {
    was = earlier?.diary.booking() else return true
    booking = saved?.diary.booking() else return true
    booking.day.date != was.day.date
      or count_entries(after, id) - count_entries(before, id) >= booking.moves_since(was)
  })

  move_rule = tx.keeps_rule("each interview that moves adds to the history", records_moves)
  proved require move_rule
}

fn count_entries(state: State, id: Str) -> Int {
  claim result == state.history_size(id)

  state.events.count_under(id)
}

// Interviewers' calendars, and how they stay in step with the diaries.
pub fn check_slots(before: State, after: State, edit tx: Tx) {
  State { interviewers, slots, households, .. } = after
  is_supervisor = tx.role >= supervisor_role

  slots_apart = slots.all_changes(before.slots, (key, _, saved) => {
    slot = saved else return true
    not after.overlaps_another_slot(key, slot.ends)
  })

  tx.guard_rule("an interviewer's slots don't overlap", slots_apart)

  // A shorter one that was saved before this rule can still be booked, freed and withdrawn.
  long_enough = slots.all_changes(before.slots, ((_, _, starts), earlier, saved) => {
    slot = saved else return true
    earlier?.ends == some(slot.ends)
      or slot.ends.ms_since_midnight() - starts.ms_since_midnight() >= 15 * 60_000
  })

  length_rule = tx.keeps_rule("a slot that's offered lasts at least 15 minutes", long_enough)
  proved require length_rule

  // Any booking may take or free a slot, and a leaver's slot goes once it's freed.
  own_slots = slots.all_changes(before.slots, ((interviewer, _, _), earlier, saved) => {
    is_supervisor
      or interviewer == tx.user_id
      or saved?.ends == earlier?.ends
      or (saved is none and not interviewers.has(interviewer))
  })

  owner_rule =
    tx.keeps_rule("only a supervisor or its interviewer offers or withdraws a slot", own_slots)
  proved require owner_rule

  is_staffed = slots.all_changes(before.slots, ((interviewer, _, _), _, new_slot) => {
    slot = new_slot else return true
    if slot.household is some(id) and households.get(id)?.region != some(slot.region) {
      return false
    }

    interviewers.get(interviewer)?.region == some(slot.region)
  })

  tx.guard_rule("a slot is offered and booked only in its interviewer's region", is_staffed)

  // A slot names only one household, so these two also keep it from being booked twice. `is_valid`
  // is proved, but they're still checked, since that says nothing of data that's already wrong.
  takes_both_slots = households.all_changes(before.households, (id, _, household) => {
    booking = household?.diary.booking() else return true
    holder(after, booking.introduction.slot()) == some(id)
      and holder(after, booking.collection.slot()) == some(id)
  })

  tx.guard_rule("a date is confirmed only with both of its slots", takes_both_slots)

  frees_only_unused = slots.all_changes(before.slots, (key, old_slot, new_slot) => {
    id = old_slot?.household else return true
    new_slot?.household == some(id) or not (households.get(id)?.diary.uses_slot(key) else false)
  })

  tx.guard_rule("a confirmed date keeps both of its slots", frees_only_unused)
}

fn holder(state: State, slot: SlotKey) -> Text? { state.slots.get(slot)?.household }
