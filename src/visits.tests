import server/scenarios { Reply, TestClient }
import ./samples { at, march }
import ./scenes { Person, add_interviewer, offer_slots, refusal, wait_until, with_visits }

with scenarios

fn options(client: TestClient, which: Str, query: Str = "") -> Reply {
  client.get("/households/h1/interviews/{which}/options{query}")
}

// An hour's slot on a day of March, as replies show it.
fn shown(interviewer: Person, day: Int, hour: Int) -> Text {
  slot = json.object().put("interviewer", interviewer.id).put("date", march(day))
  slot.put("starts", at(hour)).put("ends", at(hour + 1)).finish()
}

fn only_page(slots: [Text]) -> Text { "\{\"slots\":[{slots.join(",")}]}" }

test "the options are the free slots in an interview's window, and an interviewer's are their own" {
  with_visits((sue, ian, ivy) => {
    expect options(sue, "introduction").body == only_page([shown(ivy, 5, 10), shown(ian, 5, 17)])
    expect options(sue, "collection").body == only_page([shown(ivy, 12, 10), shown(ian, 13, 17)])
    expect options(ian.client, "introduction").body == only_page([shown(ian, 5, 17)])
    expect options(ian.client, "collection").body == only_page([shown(ian, 13, 17)])
    for which in ["introduction", "collection"] {
      expect options(ivy.client, which).status() == 404
    }

    expect options(sue, "refusal").status() == 404

    wait_until(each(5, 9))
    expect options(sue, "introduction").body == only_page([])
  })
}

test "options come in pages, by date, start and interviewer's id" {
  with_visits((sue, ian, ivy) => {
    offer_slots(ian, [3, 5])
    offer_slots(ivy, [9])
    tied = [ian, ivy].sorted_by(person => person.id).map(person => shown(person, 5, 10))
    all: List<Text> = [shown(ian, 3, 10), tied[0], tied[1], shown(ian, 5, 17), shown(ivy, 9, 10)]
    (client, expected) = each((sue, all), (ian.client, all.filter(slot => slot.contains(ian.id))))

    var from = ""
    for n, slot in expected {
      page = options(client, "introduction", "?limit=1&from={from}")
      expect page.json_at("slots") == "[{slot}]"
      expect page.contains(`"next"`) == (n < expected.size - 1)
      if n < expected.size - 1 { from = page.text_at("next") }
    }
  })
}

test "a cursor from an earlier day, or for the other interview, lists nothing that's out of reach" {
  with_visits((sue, ian, ivy) => {
    offer_slots(ian, [3, 8])
    from = options(sue, "introduction", "?limit=1").text_at("next")
    wait_until(5)
    expect options(sue, "introduction", "?from={from}").body == only_page([shown(ian, 8, 10)])
    expect options(sue, "collection", "?from={from}").body
      == only_page([shown(ivy, 12, 10), shown(ian, 13, 17)])
  })
}

// Ivy has left while the clock ran fast, so her slots are still stored. Sol works in the south, and
// has a slot at 10:00 on the 5th, as Ivy does.
fn with_outsiders(scene: fn(TestClient, Person, Person, Person)) {
  with_visits((sue, ian, ivy) => {
    scenes.add_region(sue, "south")
    sol = add_interviewer(sue, "sol", "south")
    offer_slots(sol, [5])
    scenarios.move_clock(5 * scenarios.day)
    expect sue.delete("/staff/{ivy.id}").status() == 200
    scenarios.move_clock(-5 * scenarios.day)
    scene(sue, ian, ivy, sol)
  })
}

test "the options leave out a leaver's slots, and another region's" {
  with_outsiders((sue, ian, _, _) => {
    expect options(sue, "introduction").body == only_page([shown(ian, 5, 17)])
  })
}

test "only a booked diary has options" {
  with_visits((sue, ian, _) => {
    _ = sue.post("/households/h1/refusal", `{}`)
    expect refusal(options(sue, "collection")) == "409 not_booked"
    expect options(ian.client, "collection").status() == 404
  })
}
