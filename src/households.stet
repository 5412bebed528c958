// The routes that enroll the sample's households, and show them.
import error
import json { Json }
import time { Date }
import server/http { Created, Reply, Request, Response, SignedIn, Staff }
import server/private_rows { Private }
import server/verbs { Verbs }
import ./access { Viewer }
import ./diary { Purpose, Status }
import ./inputs { Name, PageSize }
import ./state { Contact, database, Event, Household, Outcome, State }
import ./views { DiaryView, HouseholdDiary }

pub fn add_routes(edit router: http.Router<Text>) {
  router.write("POST /households", enroll)
  router.read("GET /regions/:region/households", list)
  router.read("GET /households/:id", show)
  router.write("PUT /households/:id/contact", correct)
  router.write("DELETE /households/:id", delete)
}

type Address = Text
  where not it.is_blank() and it.char_count() <= 500, "must have 1 to 500 characters"

type MemberName = Text
  where not it.is_blank() and it.char_count() <= 100, "must have 1 to 100 characters"

type Members = List<MemberName> where 1 <= it.size <= 50, "must have 1 to 50 names"

pub data EventView is Json { outcome: Outcome, date: Date?, note: Text, by: Text, at: Moment }

pub data HouseholdView is Json {
  id: Text,
  region: Text,
  address: Text,
  members: List<Text>,
  diary: DiaryView,
  history: List<EventView>,
}

pub fn view(state: State, viewer: Viewer, id: Str) -> HouseholdView {
  household = access.household(state, viewer, id)
  Contact { address, members } = access.contact(state, viewer, id)
  HouseholdView {
    id,
    region: household.region,
    address,
    members,
    diary: views.of_diary(household.diary),
    history: access.history(state, viewer, id).map((Event { outcome, date, note, by, at }) => {
      EventView { outcome, date, note, by, at }
    }),
  }
}

// The id is the household's serial number in the sample, so enrolling it twice is noticed.
data NewHousehold is Json { id: Name, region: Name, address: Address, members: Members }

fn enroll(caller: Staff<Text>, request: Request, new: NewHousehold) -> Response {
  database.write(request, caller, (state, tx) => {
    _ = error.check_field("region", state.regions.get(new.region), "must be one of the regions")
    if state.households.has(new.id) {
      fail error.conflict("that household is already enrolled", code: "taken")
    }

    lot = Random.below(1 << 40)
    state.households.insert(new.id, Household { region: new.region, lot })
    state.contacts.put(new.id, contact_row(new.id, new.address, new.members))
    Created(view(state, access.writer_for(tx), new.id)).respond()
  })
}

fn contact_row(id: Str, address: Address, members: Members) -> Private<Contact> {
  Private(id, Contact { address, members: members.map(name => Text(name)) })
}

fn show(caller: SignedIn<Text>, request: Request, id: Name) -> HouseholdView {
  database.read(request, state => view(state, access.viewer_for(caller), id))
}

data Wanted is http.Query {
  status: Status?,
  overdue: Purpose?,
  from: Text = "",
  limit: PageSize = 50,
}

data HouseholdPage is Json { households: List<HouseholdDiary>, next: Text? }

fn list(_: Staff<Text>, request: Request, region: Name, wanted: Wanted) -> HouseholdPage {
  now = Clock.now()
  database.read(request, state => {
    _ = error.found(state.regions.get(region))
    today = state.local_time(region, now).date
    rows = state.households.all_with_key(it => it.region, region)
    page = rows.page(wanted.from, wanted.limit, (id, household) => {
      if wanted.status is some(status) and status != household.diary.status() { return none }
      if wanted.overdue is some(purpose) and not household.diary.is_overdue(purpose, today) {
        return none
      }

      HouseholdDiary { id, diary: views.of_diary(household.diary) }
    })

    HouseholdPage { households: page.items, next: page.next }
  })
}

data ContactInput is Json { address: Address, members: Members }

fn correct(caller: SignedIn<Text>, request: Request, id: Name, input: ContactInput) -> Response {
  database.write(request, caller, (state, tx) => {
    _ = access.household(state, access.writer_for(tx), id)
    state.contacts.put(id, contact_row(id, input.address, input.members))
    http.empty(204)
  })
}

fn delete(caller: Staff<Text>, request: Request, id: Name) -> Response {
  database.write(request, caller, (state, _) => {
    if error.found(state.households.get(id)).diary is not :waiting {
      fail error.conflict("only a waiting household can be removed", code: "in_use")
    }

    state.households.remove(id)
    state.contacts.remove(id)
    http.empty(204)
  })
}
