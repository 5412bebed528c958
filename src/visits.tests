import tasks
import server/scenarios { Reply, TestClient }
import ./samples { at, date_of }
import ./scenes {
  Person, add_interviewer, date_at, dated, diary_of, history, move_to, offer_slots, postpone,
  refusal, summary, wait_until, with_visits, withdraw,
}

with scenarios

const move_introduction = "/households/h1/interviews/introduction/move"
const move_collection = "/households/h1/interviews/collection/move"
const hold_introduction = "/households/h1/introduction"
const miss_introduction = "/households/h1/interviews/introduction/miss"
const miss_collection = "/households/h1/interviews/collection/miss"

fn options(client: TestClient, which: Str, query: Str = "") -> Reply {
  client.get("/households/h1/interviews/{which}/options{query}")
}

// An hour's slot, as replies show it.
fn shown(interviewer: Person, date: Str, hour: Int) -> Text {
  slot = json.object().put("interviewer", interviewer.id).put("date", date_of(date))
  slot.put("starts", at(hour)).put("ends", at(hour + 1)).finish()
}

fn only_page(slots: [Text]) -> Text { "\{\"slots\":[{slots.join(",")}]}" }

test "the options are the free slots in an interview's window, and an interviewer's are their own" {
  with_visits((sue, ian, ivy) => {
    expect options(sue, "introduction").body
      == only_page([shown(ivy, "03-05", 10), shown(ian, "03-05", 17)])
    expect options(sue, "collection").body
      == only_page([shown(ivy, "03-12", 10), shown(ian, "03-13", 17)])
    expect options(ian.client, "introduction").body == only_page([shown(ian, "03-05", 17)])
    expect options(ian.client, "collection").body == only_page([shown(ian, "03-13", 17)])
    for which in ["introduction", "collection"] {
      expect options(ivy.client, which).status() == 404
    }

    expect options(sue, "refusal").status() == 404

    wait_until(each("03-05", "03-09"))
    expect options(sue, "introduction").body == only_page([])
  })
}

test "options come in pages, by date, start and interviewer's id" {
  with_visits((sue, ian, ivy) => {
    offer_slots(ian, ["03-03", "03-05"])
    offer_slots(ivy, ["03-09"])
    tied = [ian, ivy].sorted_by(person => person.id).map(person => shown(person, "03-05", 10))
    all: List<Text> = [
      shown(ian, "03-03", 10),
      tied[0],
      tied[1],
      shown(ian, "03-05", 17),
      shown(ivy, "03-09", 10),
    ]
    (client, expected) = each((sue, all), (ian.client, all.filter(slot => slot.contains(ian.id))))

    var from = ""
    for n, slot in expected {
      page = options(client, "introduction", "?limit=1&from={from}")
      expect page.json_at("slots") == "[{slot}]"
      expect page.contains(`"next"`) == (n < expected.size - 1)
      if n < expected.size - 1 { from = page.text_at("next") }
    }
  })
}

test "a cursor from an earlier day, or for the other interview, lists nothing that's out of reach" {
  with_visits((sue, ian, ivy) => {
    offer_slots(ian, ["03-03", "03-08"])
    from = options(sue, "introduction", "?limit=1").text_at("next")
    wait_until("03-05")
    expect options(sue, "introduction", "?from={from}").body == only_page([shown(ian, "03-08", 10)])
    expect options(sue, "collection", "?from={from}").body
      == only_page([shown(ivy, "03-12", 10), shown(ian, "03-13", 17)])
  })
}

// Ivy has left while the clock ran fast, so her slots are still stored. Sol works in the south, and
// has a slot at 10:00 on the 5th, as Ivy does.
fn with_outsiders(scene: fn(TestClient, Person, Person, Person)) {
  with_visits((sue, ian, ivy) => {
    scenes.add_region(sue, "south")
    sol = add_interviewer(sue, "sol", "south")
    offer_slots(sol, ["03-05"])
    scenarios.move_clock(5 * scenarios.day)
    expect sue.delete("/staff/{ivy.id}").status() == 200
    scenarios.move_clock(-5 * scenarios.day)
    scene(sue, ian, ivy, sol)
  })
}

test "a leaver's slot isn't an option, and nor is another region's" {
  with_outsiders((sue, ian, ivy, sol) => {
    expect options(sue, "introduction").body == only_page([shown(ian, "03-05", 17)])
    for outsider in [ivy, sol] {
      expect refusal(sue.post(move_introduction, move_to("03-10", outsider, "03-05", 10)))
        == "409 not_an_option"
    }
  })
}

test "only a booked diary has interviews to rearrange" {
  with_visits((sue, ian, _) => {
    _ = sue.post("/households/h1/refusal", `{}`)
    expect refusal(options(sue, "collection")) == "409 not_booked"
    expect options(ian.client, "collection").status() == 404
    expect refusal(sue.post(move_collection, move_to("03-10", ian, "03-13", 17)))
      == "409 not_booked"
    expect refusal(sue.post(hold_introduction, dated("03-10"))) == "409 not_booked"
    expect refusal(sue.post(miss_collection, dated("03-10"))) == "409 not_booked"
  })
}

// The dates on which the interviewer is booked.
fn booked_dates(sue: TestClient, interviewer: Person) -> List<Text> {
  listed = sue.get("/interviewers/{interviewer.id}/slots?since=2027-03-01")
  List
    .filled_by(listed.int_at("slots.size"), i => "slots.{i}")
    .filter(slot => listed.json_at(slot).contains("household"))
    .map(slot => date_at(listed, "{slot}.date"))
}

test "an interview moves only to one of the caller's options, and the diary keeps its date" {
  with_visits((sue, ian, ivy) => {
    before = sue.get("/households/h1").body
    for (owner, date, hour) in [
      (ian, "03-02", 17),
      (ian, "03-10", 17),
      (ivy, "03-05", 10),
      (ian, "03-09", 17),
      (ian, "03-05", 10),
    ] {
      expect refusal(ian.client.post(move_introduction, move_to("03-10", owner, date, hour)))
        == "409 not_an_option"
    }

    expect refusal(ian.client.post(move_introduction, move_to("03-17", ian, "03-05", 17)))
      == "409 wrong_date"
    expect ivy.client.post(move_introduction, move_to("03-10", ivy, "03-05", 10)).status() == 404
    expect sue.get("/households/h1").body == before

    expect summary(ian.client.post(move_introduction, move_to("03-10", ian, "03-05", 17)).body)
      == "booked 03-05 03-10 03-11"
    expect booked_dates(sue, ian) == ["03-05", "03-11"]

    expect sue.post(move_introduction, move_to("03-10", ivy, "03-05", 10)).json_at("introduction")
      == shown(ivy, "03-05", 10)
    expect diary_of(ivy.client) == "booked 03-05 03-10 03-11"
    expect booked_dates(sue, ian) == ["03-11"] and booked_dates(sue, ivy) == ["03-05"]
    expect history(sue) == ["moved_introduction 03-10", "moved_introduction 03-10"]
  })
}

test "an interview that has started can be moved, which frees its slot and records the note" {
  with_visits((sue, ian, ivy) => {
    wait_until("03-12")
    expect refusal(sue.post(move_collection, move_to("03-10", ivy, "03-12", 10)))
      == "409 not_an_option"
    body = move_to("03-10", ian, "03-13", 17, note: "At work")
    expect summary(ian.client.post(move_collection, body).body) == "booked 03-09 03-10 03-13"
    expect booked_dates(sue, ian) == ["03-09", "03-13"]
    expect sue.get("/households/h1")
      .json_at("history.0")
      .starts_with(
        `{"outcome":"moved_collection","date":"2027-03-10","note":"At work","by":"` + ian.id
      )
  })
}

test "an interviewer who takes over a colleague's only interview ends the colleague's access" {
  with_visits((sue, ian, ivy) => {
    _ = sue.post(move_introduction, move_to("03-10", ivy, "03-05", 10))
    expect summary(ivy.client.post(move_collection, move_to("03-10", ivy, "03-12", 10)).body)
      == "booked 03-05 03-10 03-12"
    expect ian.client.get("/households/h1").status() == 404
  })
}

test "when two interviews are moved to one slot at once, one stays as it was" {
  with_visits((sue, _, ivy) => {
    _ = scenes.set_targets(sue, [0, 0, 2, 0, 0, 0, 0])
    _ = scenes.add_household(sue, "h2")
    expect summary(scenes.assign(sue).json_at("assigned.0.diary")) == "booked 03-02 03-03 03-05"

    moves = [
      (sue, "h1", "introduction", "03-10"),
      (scenes.log_in("admin"), "h2", "collection", "03-03"),
    ]
    before = moves.map(it => Text(sue.get("/households/{it.1}").body))
    replies = simulate(only: [], () => tasks.map_index(2, i => {
      (client, id, which, diary_day) = moves[i]
      client.post("/households/{id}/interviews/{which}/move", move_to(diary_day, ivy, "03-05", 10))
    }))

    loser = if replies[0].status() == 200 { 1 } else { 0 }
    expect replies[1 - loser].json_at(moves[1 - loser].2) == shown(ivy, "03-05", 10)
    expect refusal(replies[loser]) == "409 not_an_option"
    expect sue.get("/households/{moves[loser].1}").body == before[loser]
  })
}

test "an introduction is recorded as held once it has started, and stays until a postponement" {
  with_visits((sue, ian, ivy) => {
    wait_until("03-09", 16, 59)
    expect refusal(ian.client.post(hold_introduction, dated("03-10"))) == "409 too_early"
    wait_until("03-09", 17)
    expect refusal(ian.client.post(hold_introduction, dated("03-17"))) == "409 wrong_date"
    expect ivy.client.post(hold_introduction, dated("03-10")).status() == 404
    expect not sue.get("/households/h1").contains("held")

    held = ian.client.post(hold_introduction, `{"date":"2027-03-10","note":"Met Ada"}`)
    expect held.json_at("introduction.held") == "true"
    expect held.json_at("collection") == shown(ian, "03-11", 17)
    scenarios.kill()
    scenarios.start([])

    for refused in [
      ian.client.post(hold_introduction, dated("03-10")),
      options(ian.client, "introduction"),
      ian.client.post(miss_introduction, dated("03-10")),
      sue.post(move_introduction, move_to("03-10", ian, "03-10", 17)),
      withdraw(ian, "03-09", 17),
    ] {
      expect refusal(refused) == "409 held"
    }

    expect sue.get("/households/h1").json_at("diary") == held.body

    postponed = postpone(ian.client, "03-10")
    expect summary(postponed.body) == "booked 03-16 03-17 03-18" and not postponed.contains("held")
    expect history(sue) == ["introduction 03-10: Met Ada", "postponement 03-10"]
  })
}

test "an introduction stays held however its collection is rearranged" {
  with_visits((sue, ian, ivy) => {
    wait_until("03-09", 17)
    held = Text(ian.client.post(hold_introduction, dated("03-10")).json_at("introduction"))
    expect options(sue, "collection").int_at("slots.size") == 2
    expect sue.post(move_collection, move_to("03-10", ian, "03-13", 17)).json_at("introduction")
      == held
    expect withdraw(ian, "03-13", 17).status() == 204
    expect sue.delete("/staff/{ian.id}").json_at("moved") == `["h1"]`

    after = sue.get("/households/h1")
    expect after.json_at("diary.introduction") == held
    expect after.json_at("diary.collection") == shown(ivy, "03-12", 10)
  })
}

test "a leaver's held introduction isn't handed over when the region's clocks go back" {
  with_visits((sue, ian, ivy) => {
    _ = sue.post(move_introduction, move_to("03-10", ian, "03-05", 17))
    is_collection_ians = each(true, false)
    if not is_collection_ians {
      _ = sue.post(move_collection, move_to("03-10", ivy, "03-12", 10))
    }

    wait_until("03-05", 17)
    held = Text(ian.client.post(hold_introduction, dated("03-10")).json_at("introduction"))

    offer_slots(ivy, ["03-08"])
    scenes.add_region(sue, "north", "America/New_York")
    expect sue.delete("/staff/{ian.id}").json_at("moved")
      == if is_collection_ians { `["h1"]` } else { "[]" }
    expect sue.get("/households/h1").json_at("diary.introduction") == held
  })
}

test "a missed introduction is booked again, and postpones the diary once no slot can take it" {
  with_visits((sue, ian, ivy) => {
    _ = ian.client.post(move_introduction, move_to("03-10", ian, "03-05", 17))
    wait_until("03-05", 18)
    expect refusal(ian.client.post(miss_introduction, dated("03-17"))) == "409 wrong_date"
    expect ivy.client.post(miss_introduction, dated("03-10")).status() == 404
    expect summary(ian.client.post(miss_introduction, dated("03-10")).body)
      == "booked 03-09 03-10 03-11"
    expect booked_dates(sue, ian) == ["03-09", "03-11"]

    has_replacement = each(true, false)
    if not has_replacement { _ = withdraw(ian, "03-18", 17) }

    wait_until("03-09", 18)
    missed = ian.client.post(miss_introduction, `{"date":"2027-03-10","note":"Nobody home"}`)
    if has_replacement {
      expect summary(missed.body) == "booked 03-16 03-17 03-18"
        and booked_dates(sue, ian) == ["03-16", "03-18"]
    } else {
      expect missed.text_at("status") == "postponed" and booked_dates(sue, ian).is_empty()
      expect sue.get("/regions/north/coverage").int_at("days.2.short_by") == 1
    }

    expect history(sue) == [
      "moved_introduction 03-10",
      "missed_introduction 03-10",
      "missed_introduction 03-10: Nobody home",
      "postponement 03-10",
    ]
  })
}

test "a missed collection is booked again, and stays as it's booked once no slot can take it" {
  with_visits((sue, ian, _) => {
    wait_until("03-11", 18)
    moved = ian.client.post(miss_collection, dated("03-10"))
    expect moved.json_at("collection") == shown(ian, "03-13", 17)
    expect refusal(ian.client.post(miss_collection, dated("03-10"))) == "409 too_early"

    wait_until("03-13", 18)
    expect ian.client.post(miss_collection, dated("03-10")).body == moved.body
    expect booked_dates(sue, ian) == ["03-09", "03-13"]

    wait_until("03-14")
    expect ian.client.post("/households/h1/collection", dated("03-10")).text_at("status")
      == "collected"
    expect history(sue)
      == ["missed_collection 03-10", "missed_collection 03-10", "collection 03-10"]
  })
}

test "a missed collection that stayed can be moved, postponed or reported missed again" {
  with_visits((sue, ian, ivy) => {
    wait_until("03-09", 17)
    _ = ian.client.post(hold_introduction, dated("03-10"))
    _ = withdraw(ian, "03-13", 17)
    wait_until("03-12")
    expect summary(ian.client.post(miss_collection, dated("03-10")).body)
      == "booked 03-09 03-10 03-11"

    offer_slots(ivy, ["03-13"])
    (path, body, expected) = each<(Text, Text, Text)>(
      (move_collection, move_to("03-10", ivy, "03-13", 10), "booked 03-09 03-10 03-13"),
      (miss_collection, dated("03-10"), "booked 03-09 03-10 03-13"),
      ("/households/h1/postponement", dated("03-10"), "booked 03-16 03-17 03-18"),
    )

    after = sue.post(path, body)
    expect summary(after.body) == expected
    expect after.contains("held") == (date_at(after, "date") == "03-10")
  })
}

test "a missed interview stays with its own interviewer, whoever reports it" {
  with_visits((sue, ian, ivy) => {
    _ = sue.post(move_introduction, move_to("03-10", ivy, "03-05", 10))
    wait_until("03-11", 18)
    expect ivy.client.post(miss_collection, dated("03-10")).json_at("collection")
      == shown(ian, "03-13", 17)
  })
}

test "a leaver's missed interview goes to a colleague, even if the leaver's slots come round again" {
  with_visits((sue, ian, ivy) => {
    _ = sue.post(move_introduction, move_to("03-10", ivy, "03-05", 10))
    offer_slots(ivy, ["03-06"])
    wait_until("03-05", 12)
    scenarios.move_clock(2 * scenarios.day)
    expect sue.delete("/staff/{ivy.id}").status() == 200
    scenarios.move_clock(-2 * scenarios.day)
    expect sue.post(miss_introduction, dated("03-10")).json_at("introduction")
      == shown(ian, "03-09", 17)
  })
}

test "when an introduction is reported held and missed at once, only one report is taken" {
  with_visits((sue, ian, _) => {
    _ = ian.client.post(move_introduction, move_to("03-10", ian, "03-05", 17))
    wait_until("03-05", 18)
    reports = [(sue, hold_introduction), (ian.client, miss_introduction)]
    replies = simulate(
      only: [],
      () => tasks.map_index(2, i => reports[i].0.post(reports[i].1, dated("03-10"))),
    )

    after = sue.get("/households/h1")
    if replies[0].status() == 200 {
      expect refusal(replies[1]) == "409 held" and after.json_at("diary") == replies[0].body
    } else {
      expect refusal(replies[0]) == "409 too_early" and after.json_at("diary") == replies[1].body
    }

    expect after.int_at("history.size") == 2
  })
}

test "whatever fails, a miss and its postponement are saved together, and only once" {
  with_visits((sue, ian, _) => {
    wait_until("03-09", 18)
    client = ian.client.with_header("idempotency-key", "miss")
    first = simulate(() => client.post(miss_introduction, dated("03-10")))
    both: List<Text> = ["missed_introduction 03-10", "postponement 03-10"]
    saved = history(sue)
    expect saved == both or (saved.is_empty() and first.end is not :status(200))

    expect summary(client.post(miss_introduction, dated("03-10")).body)
      == "booked 03-16 03-17 03-18"
    expect history(sue) == both
  })
}
