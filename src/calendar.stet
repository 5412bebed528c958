// The seasons and weekdays over which the survey is spread.
import json { Json }
import time { Date, days_between }
import ./inputs { Name }

pub type Weekday is Json = monday | tuesday | wednesday | thursday | friday | saturday | sunday

pub fn Weekday.of(date: Date) -> Weekday { Weekday.all[date.weekday() - 1] }

// A season includes its first and last dates.
pub data Season is Json { name: Name, first: Date, last: Date }
  where 6 <= days_between(first, last) <= 365, "a season lasts from 7 to 366 days"

pub fn Season.has(self, date: Date) -> Bool {
  claim result == (@first.day_number() <= date.day_number() <= @last.day_number())

  days_between(@first, date) >= 0 and days_between(date, @last) >= 0
}

pub fn Season.overlaps(self, other: Season) -> Bool {
  // The route and the rule on seasons share this. It's false just if one ends before the other
  // begins.
  claim result
    != (@last.day_number() < other.first.day_number()
      or other.last.day_number() < @first.day_number())

  @has(other.first) or other.has(@first)
}

// A date for a diary, with the season that it's in.
pub data DiaryDay { season: Season, date: Date } where season.has(date)

// A kind of day is one weekday in one season. Each kind has its own target.
pub fn DiaryDay.is_same_kind(self, other: DiaryDay) -> Bool {
  @date.weekday() == other.date.weekday() and @season == other.season
}

// How many dates its kind of day has.
pub fn DiaryDay.dates_of_kind(self) -> Int {
  days_between(@season.first, @date) / 7 + 1 + days_between(@date, @season.last) / 7
}

// The first and last dates of its week. Weeks run in sevens from the season's first date, and end
// with it.
pub fn DiaryDay.week(self) -> (Date, Date) {
  first =
    @date.plus_days(-(days_between(@season.first, @date) % 7)) else panic("it's in the season")
  last = first.plus_days(min(days_between(first, @season.last), 6)) else panic("it's in the season")
  (first, last)
}

// The spec's rule, in day numbers: a whole number of weeks later, and no later than its season
// ends.
spec fn is_replacement(earlier: DiaryDay, date: Date) -> Bool {
  days = date.day_number() - earlier.date.day_number()
  days > 0 and days % 7 == 0 and date.day_number() <= earlier.season.last.day_number()
}

pub fn DiaryDay.can_replace(self, earlier: DiaryDay) -> Bool {
  claim result == (@season == earlier.season and is_replacement(earlier, @date))

  @is_same_kind(earlier) and days_between(earlier.date, @date) > 0
}

// The days that a diary may be postponed to, with the earliest first.
pub fn DiaryDay.replacements(self) -> List<DiaryDay> {
  claim every later in result { later.can_replace(self) }

  // None is skipped, and one more week would be past the season's end.
  claim every at, later in result { days_between(@date, later.date) == 7 * (at + 1) }
  claim days_between(@date, @season.last) < 7 * (result.size + 1)

  List.filled_by(days_between(@date, @season.last) / 7, weeks => {
    date = @date.plus_days(7 * (weeks + 1)) else panic("it's no later than the season's last date")
    DiaryDay { season: @season, date }
  })
}

pub type Target = Int where 0 <= it <= 1_000_000

// How many diaries one region wants from one season, on each day of the week.
pub data Targets is Json {
  monday: Target,
  tuesday: Target,
  wednesday: Target,
  thursday: Target,
  friday: Target,
  saturday: Target,
  sunday: Target,
}

pub fn Targets.on(self, weekday: Weekday) -> Target {
  // The batch, the check on first dates and the reports all read targets here, so none of them
  // would notice two that were swapped.
  spec week = [@monday, @tuesday, @wednesday, @thursday, @friday, @saturday, @sunday]
  claim result == week[Int(weekday)]

  match weekday {
    :monday => @monday
    :tuesday => @tuesday
    :wednesday => @wednesday
    :thursday => @thursday
    :friday => @friday
    :saturday => @saturday
    :sunday => @sunday
  }
}
