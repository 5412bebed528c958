import ./samples { spring_day }

// Each opening is a day of March, a target, a count toward it, and the counts on that date and in
// its week. Spring has four weeks.
fn chosen_day(openings: [(Int, Target, Size, Size, Size)]) -> Int? {
  list = openings.map(((day, target, counted, on_date, in_week)) => {
    Opening { day: spring_day(day), target, counted, on_date, in_week }
  })

  Int(list[try neediest(list)].day.date.day)
}

test chosen_day {
  []                                    => none
  [(1, 0, 0, 0, 0), (2, 3, 3, 0, 0), (3, 3, 4, 0, 0)] => none
  [(1, 100, 50, 0, 0), (2, 3, 1, 1, 1)] => 2
  [(1, 4, 1, 1, 1), (8, 4, 1, 0, 5)]    => 8
  [(8, 4, 2, 1, 1), (1, 4, 2, 1, 1)]    => 1
  [(8, 3, 0, 0, 0), (1, 3, 0, 0, 5)]    => 8
  [(8, 4, 0, 0, 0), (1, 4, 0, 0, 5)]    => 1
  [(1, 3, 0, 0, 0), (9, 4, 0, 0, 5)]    => 9
  [(1, 7, 4, 1, 5), (8, 7, 4, 1, 1)]    => 8
}
