import ./samples { date_of, spring_day }

fn replacement_days(day: Int) -> List<Int> {
  spring_day(day).replacements().map(later => Int(later.date.day))
}

test replacement_days {
  1  => [8, 15, 22]
  21 => [28]
  22 => []
  28 => []
}

test "replacements cross a leap day, and stop at the end of the calendar" {
  season = Season { name: "winter", first: date_of("12-01"), last: date_of("2028-03-10") }
  expect DiaryDay { season, date: date_of("2028-02-22") }.replacements().map(day => "{day.date}")
    == ["2028-02-29", "2028-03-07"]

  last = Season { name: "last", first: date_of("9999-12-01"), last: date_of("9999-12-31") }
  expect DiaryDay { season: last, date: date_of("9999-12-24") }.replacements().size == 1
}
