// Works out which interviews can share some free slots, before any of them is moved.

// The first and last days on which an interview could be held, counted from today.
pub data Window { first: Int, last: Int }

pub type Cover {
  free: List<Int>,              // the number of slots on each day
  promised: List<Window> = [],  // in order of their last days
}

// `count_free(day, limit)` counts a day's slots, and may stop at the limit. Only the `wanted`
// windows can be promised.
pub fn Cover.new(wanted: [Window], count_free: fn(Int, Int) -> Int) -> Cover {
  var demand = List.filled((wanted.map(window => window.last).max() else 0) + 1, 0)
  for window in wanted {
    for day in window.first..=window.last { demand[day] += 1 }
  }

  Cover { free: List.filled_by(demand.size, day => count_free(day, demand[day])) }
}

pub fn Cover.add_slot(edit self, day: Int) {
  if 0 <= day < @free.size { @free[day] += 1 }  // No window has any other day.
}

// Promises a slot in each of these windows, unless that would break an earlier promise. To keep the
// promises, go through the windows in order of their last days, and give each its earliest slot.
pub fn Cover.promise(edit self, windows: [Window]) -> Bool {
  var tried = copy @promised
  for window in windows {
    tried.insert(tried.partition_point(other => other.last <= window.last), window)
  }

  if not all_fit(tried, @free) { return false }
  @promised = tried
  true
}

// Each window ends no earlier than those before it, so it could use any later slot that they leave.
// That's why no other way of sharing out the slots can succeed where this one fails.
fn all_fit(windows: [Window], free: [Int]) -> Bool {
  var left = copy free
  for window in windows {
    at = left[window.first..=window.last].find_where(count => count > 0) else return false
    left[window.first + at] -= 1
  }

  true
}
