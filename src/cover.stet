// Works out which of a leaver's diaries can share the free slots, before any interview is moved.

// The first and last days on which an interview could be held, counted from today.
pub data Window { first: Int, last: Int }

// What it takes to keep one diary.
pub data Need {
  windows: List<Window>,  // one for each interview that has to move
  own_day: Int?,          // the day of a colleague's slot that it has, and frees if it's postponed
}

// Whether other diaries may count on a diary's own slot. It only goes forward through these.
type Loan =
  | offered    // They may, unless that's all that stops this diary from being kept.
  | withheld   // They may not, for as long as this diary is kept.
  | forfeited  // They may, since withholding it didn't save this diary.

// Says which of these diaries to keep. Earlier ones come first, and may use the slot of any that
// isn't kept. `count_free(day, limit)` counts a day's slots, and may stop at the limit.
//
// Whether a slot is freed depends on what becomes of the diaries that want it, so this goes through
// them again until no loan changes. By then, no slot is withheld for a diary that isn't kept.
//
// For example, say that no slot is free, and the leaver has one interview of each of these diaries:
//
//     diary   its own slot   the window that it needs
//     h1      day 12         days 3 to 9
//     h2      day 16         days 7 to 13
//     h3      day 8          days 16 to 18
//
// 1. All three slots are offered. h1 keeps its 12 and takes the 8, which leaves h2 nothing. h3
//    could have the 16, so all that stops it is that its own 8 has gone. That loan is now withheld.
// 2. Without the 8, h1 isn't kept, so h2 takes the 12 and keeps its 16. That leaves h3 nothing, so
//    withholding the 8 didn't save it. That loan is now forfeited.
// 3. This goes as the first did, but h3 can't withhold its slot again. Only h1 is kept.
pub fn choose(needs: [Need], count_free: fn(Int, Int) -> Int) -> List<Bool> {
  free = free_by_day(needs, count_free)
  var loans = List.filled(needs.size, Loan.offered)
  loop {
    var slots = copy free
    for at, need in needs {
      if need.own_day is some(day) and loans[at] is not :withheld { slots[day] += 1 }
    }

    var cover = Cover { left: slots }, kept = List<Bool>(), is_settled = true
    for at, need in needs {
      is_covered = cover.promise(need.windows)
      is_outbid = is_covered
        and loans[at] is not :withheld
        and need.own_day is some(day)
        and not cover.promise([Window { first: day, last: day }])
      if is_outbid { cover.retract(need.windows) }
      kept.push(is_covered and not is_outbid)

      match loans[at] {
        :offered if is_outbid => loans[at] = :withheld
        :withheld if not is_covered => loans[at] = :forfeited
        else => continue
      }

      is_settled = false
    }

    if is_settled { return kept }
  }
}

// The number of free slots on each day, up to as many as could be used.
fn free_by_day(needs: [Need], count_free: fn(Int, Int) -> Int) -> List<Int> {
  windows = needs.flat_map(need => need.windows)
  days = windows.map(window => window.last) + needs.filter_map(need => need.own_day)
  var demand = List.filled((days.max() else 0) + 1, 0)
  for window in windows {
    for day in window.first..=window.last { demand[day] += 1 }
  }

  List.filled_by(demand.size, day => count_free(day, demand[day]))
}

// Slots that are promised to windows. To keep the promises, go through the windows in order of
// their last days, and give each its earliest slot.
type Cover {
  left: List<Int>,              // the number of slots on each day that aren't given out
  promised: List<Window> = [],  // in order of their last days
  given: List<Int> = [],        // the days that the first of those have been given
}

// Promises a slot in each of these windows, unless that would break an earlier promise.
fn Cover.promise(edit self, windows: [Window]) -> Bool {
  for window in windows {
    at = @promised.partition_point(other => other.last <= window.last)
    @take_back_from(at)
    @promised.insert(at, window)
  }

  if @give_out_rest() { return true }
  @retract(windows)
  false
}

// Undoes the last promise that was made.
fn Cover.retract(edit self, windows: [Window]) {
  for window in reverse windows {
    at = @promised.partition_point(other => other.last <= window.last) - 1
    @take_back_from(at)
    _ = @promised.remove(at)
  }
}

// A change at this position makes no difference to the windows before it, which keep their slots.
fn Cover.take_back_from(edit self, at: Int) {
  while @given.size > at and @given.pop() is some(day) { @left[day] += 1 }
}

// Each window ends no earlier than those before it, so it could use any later slot that they leave.
// That's why no other way of sharing out the slots can succeed where this one fails.
fn Cover.give_out_rest(edit self) -> Bool {
  for Window { first, last } in @promised[@given.size..] {
    day = first + (@left[first..=last].find_where(count => count > 0) else return false)
    @left[day] -= 1
    @given.push(day)
  }

  true
}
