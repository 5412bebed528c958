// The routes that rearrange a booked diary's interviews, and record how each visit went.
import json { Json }
import server/http { Request, SignedIn }
import server/verbs { Verbs }
import ./access
import ./booking
import ./diary { Purpose }
import ./inputs { Name, PageSize }
import ./outcomes
import ./state { database, Household }
import ./views { InterviewView }

pub fn add_routes(edit router: http.Router<Text>) {
  router.read("GET /households/:id/interviews/:which/options", list_options)
}

data Wanted is http.Query { from: Text = "", limit: PageSize = 50 }
data OptionPage is Json { slots: List<InterviewView>, next: Text? }

fn list_options(
  caller: SignedIn<Text>,
  request: Request,
  id: Name,
  which: Purpose,
  wanted: Wanted,
) -> OptionPage {
  now = Clock.now()
  database.read(request, state => {
    viewer = access.viewer_for(caller)
    Household { region, diary, .. } = access.household(state, viewer, id)
    current = outcomes.require_booked(diary)
    today = state.local_time(region, now).date
    (first, last) = booking.dates_for(which, current.day, today)
      else return OptionPage { slots: [], next: none }

    free = state.slots.all_by(it => it.free).from((region, first)).through((region, last))
    page = free.page(wanted.from, wanted.limit, (key, slot) => {
      if not access.may_use_slots(state, viewer, key.0) { return none }
      views.of_interview(booking.interview_in(key, slot))
    })

    OptionPage { slots: page.items, next: page.next }
  })
}
