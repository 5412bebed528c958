// The routes for the survey's seasons, and for each region's targets in them.
import error
import json { Json }
import server/http { Created, Reply, Request, Response, SignedIn, Staff }
import server/verbs { Verbs }
import ./calendar { Season, Targets }
import ./inputs { Name }
import ./state { database }

pub fn add_routes(edit router: http.Router<Text>) {
  router.read("GET /seasons", list)

  // allow(mass-assignment): a supervisor sets every field of a season.
  router.write("POST /seasons", create)
  router.write("DELETE /seasons/:season", delete)

  // allow(mass-assignment): a supervisor sets every weekday's target.
  router.write("PUT /regions/:region/targets/:season", put_targets)
}

const max_seasons = 200

data SeasonList is Json { seasons: List<Season> }

fn list(_: SignedIn<Text>, request: Request) -> SeasonList {
  database.read(request, state => SeasonList { seasons: state.seasons_in_order() })
}

fn create(caller: Staff<Text>, request: Request, season: Season) -> Response {
  database.write(request, caller, (state, _) => {
    if state.seasons.has(season.name) { fail error.conflict("that name is in use", code: "taken") }
    if state.seasons.size() >= max_seasons {
      fail error.conflict("a survey has at most {max_seasons} seasons", code: "too_many")
    }

    if state.seasons.all().any(row => row.value().overlaps(season)) {
      fail error.conflict("a date can only be in one season", code: "overlap")
    }

    state.seasons.insert(season.name, season)
    Created(season).respond()
  })
}

fn delete(caller: Staff<Text>, request: Request, season: Name) -> Response {
  database.write(request, caller, (state, _) => {
    _ = error.found(state.seasons.get(season))
    if state.is_season_in_use(season) {
      fail error.conflict("households have been given dates in that season", code: "in_use")
    }

    state.seasons.remove(season)
    _ = state.targets.remove_range(:under(season))
    http.empty(204)
  })
}

fn put_targets(
  caller: Staff<Text>,
  request: Request,
  region: Name,
  season: Name,
  targets: Targets,
) -> Response {
  database.write(request, caller, (state, _) => {
    if not state.regions.has(region) or not state.seasons.has(season) { fail error.not_found() }
    state.targets.put((season, region), targets)
    http.json_of(200, targets)
  })
}
