// Plain values and States, for the tests that need no server. March 2027 begins on a Monday.
import time { Date, TimeOfDay }
import ./calendar { DiaryDay, Season, Target, Targets }
import ./diary { Booking, Interview }
import ./state { Household, Interviewer, Region, Slot, State }

// Reads a date as the tests write it: "03-10" in 2027, and in full in any other year.
pub fn date_of(text: Str) -> Date {
  Date.parse(text) else Date.parse("2027-{text}") else panic("there's no such date")
}

// Writes a full date in that way.
pub fn short(date: Str) -> Text { date.trim_prefix("2027-") }

pub fn march(day: Int) -> Date { Date.of(2027, 3, day) else panic("March has no such day") }

pub fn at(hour: Int) -> TimeOfDay { TimeOfDay.of(hour, 0, 0) else panic("there's no such hour") }

pub fn spring() -> Season { Season { name: "spring", first: march(1), last: march(28) } }

pub fn spring_day(day: Int) -> DiaryDay { DiaryDay { season: spring(), date: march(day) } }

pub fn each_weekday(target: Target) -> Targets {
  Targets {
    monday: target,
    tuesday: target,
    wednesday: target,
    thursday: target,
    friday: target,
    saturday: target,
    sunday: target,
  }
}

// The north wants one diary for each weekday of spring. It has the interviewers Ian and Ivy, who
// have no slots yet, and the waiting households h1 and h2.
pub fn survey() -> State {
  var state = State {}
  state.regions.put("north", Region { time_zone: "UTC" })
  state.seasons.put("spring", spring())
  state.targets.put(("spring", "north"), each_weekday(1))
  for id in ["ian", "ivy"] { state.interviewers.put(id, Interviewer { region: "north" }) }
  for lot, id in ["h1", "h2"] { state.households.put(id, Household { region: "north", lot }) }
  state
}

// Gives the interviewer a slot from 10 to 12 on each of these days of March.
pub fn add_slots(edit state: State, interviewer: Str, days: [Int], region: Str = "north") {
  for day in days {
    state.slots.put((interviewer, march(day), at(10)), Slot { region, ends: at(12) })
  }
}

pub fn interview(interviewer: Str, day: Int) -> Interview {
  Interview { interviewer, date: march(day), starts: at(10), ends: at(12) }
}

// Has interviews on the day before and the day after.
pub fn booking_with(interviewer: Str, day: Int) -> Booking {
  Booking {
    day: spring_day(day),
    introduction: interview(interviewer, day - 1),
    collection: interview(interviewer, day + 1),
  }
}
