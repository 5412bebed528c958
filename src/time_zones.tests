// Each route that reads the clock, on both sides of a region's midnight. The date in UTC is the
// same on both sides, so a route that went by UTC would fail one of them.
import server/scenarios { TestClient, day, hour, minute, wait }
import ./samples { at, date_of }
import ./scenes {
  Person, add_household, add_interviewer, date_at, dated, offer_slots, postpone, with_survey,
  withdraw,
}

with scenarios

data Scene { sue: TestClient, ian: Person, hours_from_utc: Int }

// Runs a scene east of UTC, and again west of it. Only Wednesdays are wanted, and Ian has h1's
// diary on the 10th, with interviews at 10:00 on the 8th and the 11th.
fn in_each_zone(scene: fn(Scene)) {
  (zone, hours_from_utc) = each(("Pacific/Auckland", 13), ("Pacific/Honolulu", -10))
  with_survey((sue, ian) => {
    scenes.add_region(sue, "north", zone)
    _ = scenes.set_targets(sue, [0, 0, 9, 0, 0, 0, 0])
    _ = add_household(sue, "h1")
    offer_slots(ian, ["03-08", "03-11"])
    expect date_at(scenes.assign(sue), "assigned.0.diary.date") == "03-10"
    scene(Scene { sue, ian, hours_from_utc })
  })
}

// Waits until a minute before the region's clocks show this date and hour, and in another run until
// a minute after. Returns whether the hour has passed.
fn Scene.wait_for_either_side(self, date: Str, at_hour: Int = 0) -> Bool {
  has_passed = each(false, true)
  moment = date_of(date).at(at(at_hour)) - hour * @hours_from_utc
  wait((if has_passed { moment + minute } else { moment - minute }) - Clock.now())
  has_passed
}

test "a batch books no interview for the region's today" {
  in_each_zone(scene => {
    if each(false, true) {
      _ = postpone(scene.sue, "03-10")
    } else {
      _ = add_household(scene.sue, "h2")
    }

    offer_slots(scene.ian, ["03-16", "03-18", "03-23", "03-25"])
    is_the_16th = scene.wait_for_either_side("03-16")
    expect date_at(scenes.assign(scene.sue), "assigned.0.diary.date")
      == if is_the_16th { "03-24" } else { "03-17" }
  })
}

test "a postponement books no interview for the region's today" {
  in_each_zone(scene => {
    offer_slots(scene.ian, ["03-16", "03-18", "03-23", "03-25"])
    is_the_16th = scene.wait_for_either_side("03-16")
    expect date_at(postpone(scene.ian.client, "03-10"), "date")
      == if is_the_16th { "03-24" } else { "03-17" }
  })
}

test "a diary is collected only once its day is over in its region" {
  in_each_zone(scene => {
    is_over = scene.wait_for_either_side("03-11")
    expect scene.ian.client.post("/households/h1/collection", dated("03-10")).status()
      == if is_over { 200 } else { 409 }
  })
}

test "a withdrawn interview isn't moved to the region's today" {
  in_each_zone(scene => {
    offer_slots(scene.ian, ["03-07"])
    is_the_7th = scene.wait_for_either_side("03-07")
    expect withdraw(scene.ian, "03-08").status() == if is_the_7th { 409 } else { 204 }
  })
}

test "a leaver's diary is left to collect once its day has begun in its region" {
  in_each_zone(scene => {
    has_begun = scene.wait_for_either_side("03-10")
    outcome = if has_begun { "to_collect" } else { "postponed" }
    expect scene.sue.delete("/staff/{scene.ian.id}").json_at(outcome) == `["h1"]`
  })
}

test "a leaver's interview is handed over until it starts on the region's clocks" {
  in_each_zone(scene => {
    offer_slots(add_interviewer(scene.sue, "ivy"), ["03-09", "03-12"])
    has_started = scene.wait_for_either_side("03-08", at_hour: 10)
    expect scene.sue.delete("/staff/{scene.ian.id}").json_at("moved") == `["h1"]`
    expect date_at(scene.sue.get("/households/h1"), "diary.introduction.date")
      == if has_started { "03-08" } else { "03-09" }
  })
}

test "a collection is overdue once its date is over in its region" {
  in_each_zone(scene => {
    overdue = if scene.wait_for_either_side("03-12") { 1 } else { 0 }
    expect scene.sue.get("/regions/north/coverage").int_at("days.2.overdue") == overdue
    expect scene.sue.get("/shortfalls").int_at("days.0.overdue") == overdue
    expect scene.sue.get("/regions/north/households?overdue=collection").int_at("households.size")
      == overdue
  })
}

test "an introduction is overdue once its date is over in its region" {
  in_each_zone(scene => {
    overdue = if scene.wait_for_either_side("03-09") { 1 } else { 0 }
    expect scene.sue.get("/regions/north/households?overdue=introduction").int_at("households.size")
      == overdue
  })
}

test "a season's shortfalls are listed until it has ended in their region" {
  in_each_zone(scene => {
    has_ended = scene.wait_for_either_side("03-29")
    expect scene.sue.get("/shortfalls").int_at("days.size") == if has_ended { 0 } else { 1 }
  })
}

test "an interview's options begin on the region's tomorrow" {
  in_each_zone(scene => {
    offer_slots(scene.ian, ["03-07"])
    is_the_7th = scene.wait_for_either_side("03-07")
    listed = scene.ian.client.get("/households/h1/interviews/introduction/options")
    expect listed.int_at("slots.size") == if is_the_7th { 0 } else { 1 }

    path = "/households/h1/interviews/introduction/move"
    expect scene.ian.client.post(path, scenes.move_to("03-10", scene.ian, "03-07", 10)).status()
      == if is_the_7th { 409 } else { 200 }
  })
}

test "an introduction is recorded as held or missed once it starts on the region's clocks" {
  in_each_zone(scene => {
    has_started = scene.wait_for_either_side("03-08", at_hour: 10)
    action = each("introduction", "interviews/introduction/miss")
    expect scene.ian.client.post("/households/h1/{action}", dated("03-10")).status()
      == if has_started { 200 } else { 409 }
  })
}

test "a missed interview isn't booked again for the region's today" {
  in_each_zone(scene => {
    offer_slots(scene.ian, ["03-12"])
    is_the_12th = scene.wait_for_either_side("03-12")
    missed = scene.ian.client.post("/households/h1/interviews/collection/miss", dated("03-10"))
    expect date_at(missed, "collection.date") == if is_the_12th { "03-11" } else { "03-12" }
  })
}
