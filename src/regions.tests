import server/scenarios { anonymous, kill, start }
import ./scenes { add_region, log_in, with_server }

with scenarios

test "a region's time zone can be corrected, and outlasts a crash" {
  with_server(() => {
    admin = log_in("admin")
    add_region(admin, "north", "Europe/Paris")
    add_region(admin, "north", "Europe/Oslo")
    kill()
    start([])
    expect admin.get("/regions").json_at("regions")
      == `[{"name":"north","time_zone":"Europe/Oslo"}]`
  })
}

test "a region needs a plain name, a real time zone and a signed-in caller" {
  with_server(() => {
    admin = log_in("admin")
    expect admin.put("/regions/North", `{"time_zone":"UTC"}`).status() == 404
    expect admin.put("/regions/north", `{"time_zone":"Mars/Olympus"}`).status() == 400
    expect anonymous().put("/regions/north", `{"time_zone":"UTC"}`).status() == 401
    expect admin.get("/regions").int_at("regions.size") == 0
  })
}

test "there are at most 1,000 regions, which can still be corrected" {
  with_server(() => {
    admin = log_in("admin")
    for n in 0..1_000 { add_region(admin, "r{n}") }
    expect scenes.refusal(admin.put("/regions/north", `{"time_zone":"UTC"}`)) == "409 too_many"
    add_region(admin, "r0", "Europe/Oslo")
  })
}
