// The routes that show supervisors how each kind of day stands against its target.
import error
import json { Json }
import time { Date, days_between }
import server/http { Request, Staff }
import server/verbs { Verbs }
import ./calendar { Season, Target, Weekday }
import ./diary { Status }
import ./inputs { Name, PageSize }
import ./state { database, State }

pub fn add_routes(edit router: http.Router<Text>) {
  router.read("GET /regions/:region/coverage", show_region)
  router.read("GET /shortfalls", list_shortfalls)
}

// One kind of day in one region.
data Kind {
  region: Text,
  season: Season,
  weekday: Weekday,
  target: Target,
  counted: Size,
  dates_left: Int,
}

fn kinds_in(state: State, region: Str, season: Season, today: Date) -> List<Kind> {
  targets = state.targets.get((season.name, region)) else return []
  Weekday.all.map(weekday => {
    counted = state.counted(season.name, region, weekday)
    dates_left = count_dates_left(season, weekday, today)
    Kind { region, season, weekday, target: targets.on(weekday), counted, dates_left }
  })
}

// The shortfalls list asks this of every kind of day, so it doesn't go through the season's dates.
fn count_dates_left(season: Season, weekday: Weekday, today: Date) -> Int {
  // These are in days from today. The soonest that a diary can be booked for is the day after an
  // introduction tomorrow.
  soonest = max(days_between(today, season.first), 2)
  first = soonest + (Int(weekday) - Int(Weekday.of(today)) - soonest).floor_mod(7)
  last = days_between(today, season.last)
  if first > last { 0 } else { (last - first) / 7 + 1 }
}

data KindView is Json {
  region: Text,
  season: Text,
  weekday: Weekday,
  target: Int,
  short_by: Int,
  dates_left: Int,
  booked: Int,
  overdue: Int,  // those of `booked` whose collection's date has passed
  collected: Int,
  postponed: Int,
  refused: Int,
  lost: Int,
}

data KindList is Json { days: List<KindView> }

fn view(state: State, kind: Kind, today: Date) -> KindView {
  Kind { region, season, weekday, target, counted, dates_left } = kind
  due = state.households.all_by(it => it.due).under((season.name, region, weekday.name))
  KindView {
    region,
    season: season.name,
    weekday,
    target,
    short_by: max(target - counted, 0),
    dates_left,
    booked: tally(state, kind, :booked),
    overdue: due.before((season.name, region, weekday.name, today)).count(),
    collected: tally(state, kind, :collected),
    postponed: tally(state, kind, :postponed),
    refused: tally(state, kind, :refused),
    lost: tally(state, kind, :lost),
  }
}

fn tally(state: State, kind: Kind, status: Status) -> Int {
  key = (Text(kind.season.name), kind.region, Text(kind.weekday.name), Text(status.name))
  state.households.count_by(it => it.tally, key)
}

fn show_region(_: Staff<Text>, request: Request, region: Name) -> KindList {
  now = Clock.now()
  database.read(request, state => {
    _ = error.found(state.regions.get(region))
    today = state.local_time(region, now).date
    kinds = state.seasons_in_order().flat_map(season => kinds_in(state, region, season, today))
    KindList { days: kinds.map(kind => view(state, kind, today)) }
  })
}

data Wanted is http.Query { limit: PageSize = 50 }

fn list_shortfalls(_: Staff<Text>, request: Request, wanted: Wanted) -> KindList {
  now = Clock.now()
  database.read(request, state => KindList { days: shortfalls(state, now, wanted.limit) })
}

// The short kinds of day in every season that hasn't ended, with the most urgent first.
fn shortfalls(state: State, now: Moment, limit: PageSize) -> List<KindView> {
  seasons = state.seasons_in_order()
  var urgent = List<Kind>()
  for region in state.regions.all().keys() {
    today = state.local_time(region, now).date
    for season in seasons {
      if season.last < today { continue }
      urgent += kinds_in(state, region, season, today).filter(kind => kind.counted < kind.target)
    }

    urgent.sort_with(is_more_urgent)
    urgent.truncate(limit)
  }

  urgent.map(kind => view(state, kind, state.local_time(kind.region, now).date))
}

// What can still be mended comes first, and then the earlier season. After that, it's the one that
// has met less of its target, or as much of a larger one.
fn is_more_urgent(a: Kind, b: Kind) -> Bool {
  (a.dates_left == 0, a.season.first, a.counted * b.target, b.target)
    < (b.dates_left == 0, b.season.first, b.counted * a.target, a.target)
}
