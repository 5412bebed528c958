// The routes that show supervisors how each kind of day stands against its target.
import error
import json { Json }
import time { Date, days_between }
import server/http { Request, Staff }
import server/verbs { Verbs }
import ./calendar { Season, Target, Weekday }
import ./diary { Status }
import ./inputs { Name, PageSize }
import ./state { database, State }

pub fn add_routes(edit router: http.Router<Text>) {
  router.read("GET /regions/:region/coverage", show_region)
  router.read("GET /shortfalls", list_shortfalls)
}

// One kind of day in one region.
data Kind { region: Text, season: Season, weekday: Weekday, target: Target, counted: Size }

fn kinds_in(state: State, region: Str, season: Season) -> List<Kind> {
  targets = state.targets.get((season.name, region)) else return []
  Weekday.all.map(weekday => {
    counted = state.counted(season.name, region, weekday)
    Kind { region, season, weekday, target: targets.on(weekday), counted }
  })
}

data KindView is Json {
  region: Text,
  season: Text,
  weekday: Weekday,
  target: Int,
  short_by: Int,
  dates_left: Int,
  booked: Int,
  overdue: Int,  // those of `booked` whose collection's date has passed
  collected: Int,
  postponed: Int,
  refused: Int,
}

data Report is Json { days: List<KindView> }

fn view(state: State, kind: Kind, today: Date) -> KindView {
  Kind { region, season, weekday, target, counted } = kind
  due = state.households.all_by(it => it.due).under((season.name, region, weekday.name))

  // The soonest that a diary can be booked for is the day after an introduction tomorrow.
  dates_left = season.first.through(season.last)
    .count(date => Weekday.of(date) == weekday and days_between(today, date) >= 2)

  KindView {
    region,
    season: season.name,
    weekday,
    target,
    short_by: max(target - counted, 0),
    dates_left,
    booked: tally(state, kind, :booked),
    overdue: due.before((season.name, region, weekday.name, today)).count(),
    collected: tally(state, kind, :collected),
    postponed: tally(state, kind, :postponed),
    refused: tally(state, kind, :refused),
  }
}

fn tally(state: State, kind: Kind, status: Status) -> Int {
  key = (Text(kind.season.name), kind.region, Text(kind.weekday.name), Text(status.name))
  state.households.count_by(it => it.tally, key)
}

fn show_region(_: Staff<Text>, request: Request, region: Name) -> Report {
  now = Clock.now()
  database.read(request, state => {
    _ = error.found(state.regions.get(region))
    today = state.local_time(region, now).date
    kinds = state.seasons_in_order().flat_map(season => kinds_in(state, region, season))
    Report { days: kinds.map(kind => view(state, kind, today)) }
  })
}

data Wanted is http.Query { limit: PageSize = 50 }

fn list_shortfalls(_: Staff<Text>, request: Request, wanted: Wanted) -> Report {
  now = Clock.now()
  database.read(request, state => Report { days: shortfalls(state, now, wanted.limit) })
}

// The short kinds of day in every season that hasn't ended, with the worst first.
fn shortfalls(state: State, now: Moment, limit: PageSize) -> List<KindView> {
  seasons = state.seasons_in_order()
  var worst = List<Kind>()
  for region in state.regions.all().keys() {
    today = state.local_time(region, now).date
    for season in seasons {
      if season.last < today { continue }
      worst += kinds_in(state, region, season).filter(kind => kind.counted < kind.target)
    }

    worst.sort_with(is_worse)
    worst.truncate(limit)
  }

  worst.map(kind => view(state, kind, state.local_time(kind.region, now).date))
}

// It has met less of its target, or as much of a larger one.
fn is_worse(a: Kind, b: Kind) -> Bool {
  (a.counted * b.target, b.target) < (b.counted * a.target, a.target)
}
