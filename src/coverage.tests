import server/scenarios { Reply, TestClient, day, wait }
import ./calendar { DiaryDay, Targets }
import ./samples { at, march }
import ./state { Household, Region }
import ./scenes { add_households, date_at, dated, offer_slots, postpone, set_targets, with_survey }

with scenarios

fn kinds_listed(report: Reply) -> List<Text> {
  List.filled_by(report.int_at("days.size"), i => {
    ["region", "season", "weekday"].map(field => report.text_at("days.{i}.{field}")).join(" ")
  })
}

test "each household is in one column, and only those booked or collected meet the target" {
  with_survey((sue, ian) => {
    _ = set_targets(sue, [0, 0, 5, 0, 0, 0, 0])
    offer_slots(ian, ["03-02", "03-04"], hours: [10, 11, 12, 13])
    add_households(sue, 4)
    _ = scenes.assign(sue)
    wait(3 * day)
    _ = sue.post("/households/h1/collection", dated("03-03"))
    _ = postpone(sue, "03-03", id: "h2")
    _ = sue.post("/households/h3/refusal", `{}`)

    report = sue.get("/regions/north/coverage")
    expect report.int_at("days.size") == 7
    expect report.json_at("days.2")
      == `{"region":"north","season":"spring","weekday":"wednesday","target":5,"short_by":3,`
        + `"dates_left":3,"booked":1,"overdue":0,"collected":1,"postponed":1,"refused":1,"lost":0}`
    expect report.int_at("days.4.dates_left") == 3 and report.int_at("days.5.dates_left") == 4

    wait(day)
    _ = set_targets(sue, [0, 0, 1, 0, 0, 0, 0])
    later = sue.get("/regions/north/coverage")
    expect later.int_at("days.2.overdue") == 1 and later.int_at("days.2.short_by") == 0
    expect ian.client.get("/regions/north/coverage").status() == 403
    expect sue.get("/regions/east/coverage").status() == 404
  })
}

test "postponed and refused households each have their own column" {
  with_survey((sue, ian) => {
    _ = set_targets(sue, [0, 0, 3, 0, 0, 0, 0])
    offer_slots(ian, ["03-02", "03-04"], hours: [10, 11, 12])
    add_households(sue, 3)
    _ = scenes.assign(sue)
    _ = postpone(sue, "03-03")
    for id in ["h2", "h3"] { _ = sue.post("/households/{id}/refusal", `{}`) }
    expect sue.get("/regions/north/coverage")
      .json_at("days.2")
      .ends_with(`"booked":0,"overdue":0,"collected":0,"postponed":1,"refused":2,"lost":0}`)
  })
}

test "a shortfall is ranked by the share of its target that's met, and not by a count" {
  with_survey((sue, ian) => {
    // Wednesdays get two diaries, and Thursdays and Fridays one each.
    _ = set_targets(sue, [0, 0, 2, 1, 1, 0, 0])
    offer_slots(ian, ["03-02", "03-06"], hours: [10, 11, 12, 13])
    add_households(sue, 4)
    expect scenes.assign(sue).int_at("still_waiting") == 0

    _ = set_targets(sue, [0, 0, 7, 2, 4, 0, 0])
    expect kinds_listed(sue.get("/shortfalls"))
      == ["north spring friday", "north spring wednesday", "north spring thursday"]
  })
}

test "shortfalls come worst first from every region, and leave out met targets and past seasons" {
  with_survey((sue, ian) => {
    scenes.add_region(sue, "south")
    _ = scenes.add_season(sue, "winter", "2026-12-01", "02-28")
    _ = set_targets(sue, [9; 7], season: "winter")
    _ = set_targets(sue, [1, 0, 8, 0, 0, 0, 2])
    _ = set_targets(sue, [0, 0, 0, 0, 0, 3, 0], region: "south")
    offer_slots(ian, ["03-02", "03-04", "03-07", "03-09"])
    add_households(sue, 2)
    _ = scenes.assign(sue, "?limit=1")  // Wednesday the 3rd
    _ = set_targets(sue, [1, 0, 8, 0, 0, 0, 0])
    _ = scenes.assign(sue)  // Monday the 8th
    _ = set_targets(sue, [1, 0, 8, 0, 0, 0, 2])

    expect kinds_listed(sue.get("/shortfalls"))
      == ["south spring saturday", "north spring sunday", "north spring wednesday"]
    expect kinds_listed(sue.get("/shortfalls?limit=1")) == ["south spring saturday"]
  })
}

// Spring ends on Sunday, May 30, and wants two diaries for each weekday. Summer follows, and wants
// five. One household is booked, for a Tuesday in spring.
fn with_two_seasons(scene: fn(TestClient)) {
  scenes.with_server(() => {
    sue = scenes.log_in("admin")
    scenes.add_region(sue, "north")
    _ = scenes.add_season(sue, "spring", "03-01", "05-30")
    _ = scenes.add_season(sue, "summer", "05-31", "08-29")
    _ = set_targets(sue, [2; 7])
    _ = set_targets(sue, [5; 7], season: "summer")
    offer_slots(scenes.add_interviewer(sue, "ian"), ["03-08", "03-10"])
    add_households(sue, 1)
    expect date_at(scenes.assign(sue), "assigned.0.diary.date") == "03-09"
    scene(sue)
  })
}

const whole_week = "monday tuesday wednesday thursday friday saturday sunday"

fn in_north(season: Str, weekdays: Str) -> List<Text> {
  weekdays.words().map(weekday => "north {season} {weekday}")
}

test "the season that's in the field is listed before a later one with no bookings" {
  with_two_seasons(sue => {
    spring = in_north("spring", "monday wednesday thursday friday saturday sunday tuesday")
    expect kinds_listed(sue.get("/shortfalls?limit=7")) == spring
    expect kinds_listed(sue.get("/shortfalls")) == spring + in_north("summer", whole_week)
  })
}

test "kinds of day with no dates left are listed last" {
  with_two_seasons(_ => {
    wait(86 * day)  // It's Wednesday, May 26.
    expect kinds_listed(scenes.log_in("admin").get("/shortfalls"))
      == in_north("spring", "friday saturday sunday")
        + in_north("summer", whole_week)
        + in_north("spring", "monday wednesday thursday tuesday")
  })
}

// A drawn survey's seasons, with their first and last days of March. Their names are out of order.
const drawn_seasons: List<(Text, Int, Int)> = [("c", 2, 11), ("a", 12, 18), ("b", 19, 31)]

// Its regions, with their time zones and how many days ahead of UTC they are at 10:00.
const drawn_regions: List<(Text, Text, Int)> = [("east", "Etc/GMT-14", 1), ("west", "UTC", 0)]

type DayOfMarch = Int where 1 <= it <= 31
type Few = Int where 0 <= it <= 4
type Limit = Int where 1 <= it <= 42  // A drawn survey has 42 kinds of day.

// The targets are by region, season and weekday. Each diary has been collected.
data Survey { targets: [[[Few; 7]; 3]; 2], diaries: [List<DayOfMarch>; 2] }

fn Survey.state(self) -> State {
  var state = State {}
  for r, (region, time_zone, _) in drawn_regions {
    state.regions.put(region, Region { time_zone })
    for s, (name, first, last) in drawn_seasons {
      season = Season { name, first: march(first), last: march(last) }
      state.seasons.put(name, season)
      [monday, tuesday, wednesday, thursday, friday, saturday, sunday] = @targets[r][s]
      targets = Targets { monday, tuesday, wednesday, thursday, friday, saturday, sunday }
      state.targets.put((name, region), targets)
      for lot, date in @diaries[r] {
        if not (first <= date <= last) { continue }
        diary_day = DiaryDay { season, date: march(date) }
        state.households.put("{region}{lot}", Household {
          region,
          lot,
          diary: :collected(diary_day),
        })
      }
    }
  }

  state
}

// The whole list, as each kind's region, season, weekday and dates left. It's worked out from the
// rule's words, with none of the server's code.
fn Survey.expected(self, utc_day: Int) -> List<Text> {
  var rows = List<((Bool, Int, Int, Int, Int, Int), Text)>()
  for r, (region, _, days_ahead) in drawn_regions {
    today = utc_day + days_ahead
    for s, (season, first, last) in drawn_seasons {
      for w, target in @targets[r][s] {
        dates = List.filled_by(last - first + 1, i => first + i).filter(date => (date - 1) % 7 == w)
        counted = @diaries[r].count(date => dates.has(date))
        if last < today or counted >= target { continue }
        left = dates.count(date => date >= today + 2)
        rank = (left == 0, first, 12 * counted / target, -target, r, w)  // Any target divides 12.
        rows.push((rank, "{region} {season} {Weekday.all[w].name} {left}"))
      }
    }
  }

  rows.sorted().map(row => row.1)
}

test "shortfalls are cut off only after those that can be mended soonest" (
  survey: Survey,
  utc_day: DayOfMarch,
  limit: Limit,
) {
  state = survey.state()
  for size in [limit, 42] {
    listed = shortfalls(state, march(utc_day).at(at(10)), size)
    expect listed.map(it => "{it.region} {it.season} {it.weekday.name} {it.dates_left}")
      == survey.expected(utc_day).first_items(size)
  }
}
