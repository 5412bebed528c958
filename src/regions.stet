// The routes for the regions that the survey covers.
import error
import json { Json }
import tzdata
import server/http { Request, Response, SignedIn, Staff }
import server/verbs { Verbs }
import ./inputs { Name }
import ./state { database, Region }

pub fn add_routes(edit router: http.Router<Text>) {
  router.read("GET /regions", list)
  router.write("PUT /regions/:region", put)
}

const max_regions = 1_000

data RegionView is Json { name: Text, time_zone: Text }
data RegionList is Json { regions: List<RegionView> }

fn list(_: SignedIn<Text>, request: Request) -> RegionList {
  database.read(request, state => {
    rows = state.regions.all()
    RegionList {
      regions: rows.map(row => RegionView { name: row.key(), time_zone: row.value().time_zone }),
    }
  })
}

type ZoneName = Text
  where tzdata.load(it) is not none, "must be an IANA time zone, such as Europe/Oslo"

data RegionInput is Json { time_zone: ZoneName }

fn put(caller: Staff<Text>, request: Request, region: Name, input: RegionInput) -> Response {
  database.write(request, caller, (state, _) => {
    state.regions.put(region, Region { time_zone: input.time_zone })
    if state.regions.size() > max_regions {
      fail error.conflict("a survey has at most {max_regions} regions", code: "too_many")
    }

    http.json_of(200, RegionView { name: region, time_zone: input.time_zone })
  })
}
