import server/scenarios
import ./scenes { add_region, add_season, dated, log_in, refusal, set_targets, with_server }

with scenarios

test "seasons are listed in order, and no date is in two" {
  with_server(() => {
    admin = log_in("admin")
    expect add_season(admin, "spring", "03-01", "05-31").status() == 201
    expect refusal(add_season(admin, "spring", "2028-03-01", "2028-05-31")) == "409 taken"
    expect refusal(add_season(admin, "summer", "05-31", "08-31")) == "409 overlap"
    expect refusal(add_season(admin, "winter", "2026-12-01", "03-01")) == "409 overlap"
    expect refusal(add_season(admin, "year", "01-01", "12-31")) == "409 overlap"
    expect add_season(admin, "winter", "2026-12-01", "02-28").status() == 201
    expect admin.get("/seasons").text_at("seasons.0.name") == "winter"

    expect admin.delete("/seasons/winter").status() == 204
    expect admin.delete("/seasons/winter").status() == 404
    expect admin.get("/seasons").int_at("seasons.size") == 1
  })
}

test "a season has every weekday, and lasts at most a year" {
  with_server(() => {
    admin = log_in("admin")
    expect add_season(admin, "backward", "05-31", "03-01").status() == 400
    expect add_season(admin, "short", "03-01", "03-06").status() == 400
    expect add_season(admin, "long", "2028-01-01", "2029-01-01").status() == 400
    expect add_season(admin, "week", "03-01", "03-07").status() == 201
    expect add_season(admin, "year", "2028-01-01", "2028-12-31").status() == 201
  })
}

test "targets need a region, a season and a count for every weekday" {
  with_server(() => {
    admin = log_in("admin")
    add_region(admin, "north")
    _ = add_season(admin, "spring", "03-01", "05-31")
    expect set_targets(admin, [1, 2, 3, 4, 5, 6, 0]).int_at("saturday") == 6
    expect set_targets(admin, [1, 2, 3, 4, 5, 6, -1]).status() == 400
    expect admin.put("/regions/north/targets/spring", `{"monday":1}`).status() == 400
    expect set_targets(admin, [1; 7], season: "summer").status() == 404
    expect set_targets(admin, [1; 7], region: "south").status() == 404
  })
}

test "a target is at most 1,000,000" {
  scenes.with_survey((sue, _) => {
    (target, status) = each((1_000_000, 200), (1_000_001, 400))
    expect set_targets(sue, [target, 0, 0, 0, 0, 0, 0]).status() == status
  })
}

test "a season that's removed takes its targets with it" {
  scenes.with_survey((sue, _) => {
    expect sue.delete("/seasons/spring").status() == 204
    expect add_season(sue, "spring", "03-01", "05-31").status() == 201
    expect sue.get("/regions/north/coverage").json_at("days") == "[]"
  })
}

test "a season stays even if none of its diaries counts any more" {
  scenes.with_survey((sue, ian) => {
    _ = scenes.add_household(sue, "h1")
    scenes.offer_slots(ian, ["03-02", "03-04"])
    _ = scenes.assign(sue)
    (action, body) = each(("postponement", dated("03-03")), ("refusal", `{}`))
    expect sue.post("/households/h1/{action}", body).status() == 200
    expect refusal(sue.delete("/seasons/spring")) == "409 in_use"
  })
}

test "there are at most 200 seasons" {
  with_server(() => {
    admin = log_in("admin")
    for year in 2028..2228 {
      expect add_season(admin, "{year}", "{year}-03-01", "{year}-05-31").status() == 201
    }

    expect refusal(add_season(admin, "spring", "03-01", "05-31")) == "409 too_many"
  })
}
