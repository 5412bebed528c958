import ./samples { spring_day }

// Each opening is a day of March, a target, a count toward it and a count on that date.
fn chosen_day(openings: [(Int, Target, Size, Size)]) -> Int? {
  list = openings.map(((day, target, counted, on_date)) => {
    Opening { day: spring_day(day), target, counted, on_date }
  })

  Int(list[try neediest(list)].day.date.day)
}

test chosen_day {
  []                                         => none
  [(1, 0, 0, 0), (2, 3, 3, 0), (3, 3, 4, 0)] => none
  [(1, 100, 50, 0), (2, 3, 1, 1)]            => 2
  [(1, 4, 1, 1), (8, 4, 1, 0)]               => 8
  [(8, 4, 2, 1), (1, 4, 2, 1)]               => 1
}
