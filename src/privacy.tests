// Each scene is played with and without a secret, and no route may answer Ivy differently. Every
// word in a scene is tried in every input, so these have as few as they can.
import server/scenarios
import server/two_worlds
import ./scenes { Person, add_household, add_interviewer, dated, log_in, offer_slots, with_server }

with scenarios

// The test can't make up these requests. One has the diary's date, and the other doesn't.
fn guess_at_diary(ivy: Person) {
  for date in ["03-03", "03-04"] {
    for action in ["postponement", "collection", "introduction", "interviews/collection/miss"] {
      _ = ivy.client.post("/households/h1/{action}", dated(date))
    }

    _ = ivy.client.post(
      "/households/h1/interviews/collection/move",
      scenes.move_to(date, ivy, "03-04", 10),
    )
  }
}

test "an interviewer can't tell that a colleague's household exists, or anything about it" {
  set_time_limit(5m)
  two_worlds.run(with_server, worlds => {
    sue = log_in("admin")
    scenes.add_region(sue, "north")
    _ = scenes.add_season(sue, "spring", "03-01", "03-28")
    _ = scenes.set_targets(sue, [1; 7])
    (ian, ivy) = (add_interviewer(sue, "ian"), add_interviewer(sue, "ivy"))
    offer_slots(ian, ["03-02", "03-04"])
    _ = worlds.secretly(owner: ian.client, outsiders: [ivy.client], () => {
      enrolled = add_household(sue, "h1")
      _ = scenes.assign(sue)
      enrolled
    })

    guess_at_diary(ivy)
  })
}
