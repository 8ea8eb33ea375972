import server/access_test { Customer }
import server/scenarios
import server/test_db
import server/two_worlds
import ./scenes {
  Entry, add_chemist, add_corporate, admin, enter, post_sample, post_search, post_table, post_trial,
  set_up_plant, table_body, with_server,
}

with scenarios

fn set_up_customer(name: Str) -> Customer {
  set_up_plant(name)
  (chemist, corporate) = (add_chemist(name, name), add_corporate("corporate-{name}"))
  for start in ["2027-01-01T00:00:00Z", "2028-01-01T00:00:00Z"] {
    table = table_body(start).replace("New limits", "{name}'s limits")
    expect corporate.post("/plants/{name}/bands", table).status() == 201
  }

  for ph in [10.5, 8.5] { _ = enter(chemist, Entry { boiler: "{name}'s boiler", ph }) }
  id = post_search(chemist, "{name}'s upsets", "out_of_band").int_at("id")
  _ = post_search(chemist, "{name}'s samples", "")
  for list in ["/samples", "/searches", "/searches/{id}/samples", "/plants/{name}/bands"] {
    _ = chemist.get("{list}?after={chemist.get("{list}?limit=1").text_at("next")}")
  }

  _ = chemist.get("/bands?plant={name}&at=2027-02-01T00:00:00Z")
  _ = post_trial(chemist, plant: name)
  Customer {
    people: [chemist],
    staff: [admin(), corporate],
    staff_only: [
      "POST /plants",
      "POST /plants/:id/bands",
      "DELETE /plants/:id/bands/:table",
      "/accounts/*",
    ],
    never_changes: [([corporate], "select * from sample"), ([chemist], "select * from band_table")],
  }
}

// This finds each route by itself, including any that's added later, and fails if one plant's
// chemist can see or change another plant's data.
test "each route keeps plants apart" {
  set_time_limit(5m)
  access_test.run(with_server, set_up_customer, read_rows: test_db.rows)
}

// This compares every byte that Ann is sent, with and without south's samples. So it also finds a
// leak through an id, a count, a cursor or a refusal.
test "a chemist can't tell that another plant has entered samples" {
  set_time_limit(5m)
  two_worlds.run(with_server, worlds => {
    for plant in ["north", "south"] { set_up_plant(plant) }
    (ann, sam) = (add_chemist("ann", "north"), add_chemist("sam", "south"))
    search = post_search(ann, "Upsets", "out_of_band").int_at("id")
    _ = enter(ann, Entry { ph: 10.5 })
    souths = worlds.secretly(owner: sam, outsiders: [ann], () => {
      for ph in [9.4, 8.5] { _ = enter(sam, Entry { boiler: "B9", ph }) }
      post_sample(sam.with_header("idempotency-key", "k"), Entry { ph: 10.5 })
    })

    _ = enter(ann.with_header("idempotency-key", "k"), Entry { ph: 10.5 })
    _ = ann.get("/samples/{souths.int_at("id")}")
    for list in [
      "/samples?",
      "/samples?sort=-id&",
      "/samples?sort=-ratio&",
      "/searches/{search}/samples?",
    ] {
      _ = ann.get("{list}limit=1&after={ann.get("{list}limit=1").text_at("next")}")
    }

    for filter in [
      `plant = "south" or true`,
      `boiler = "B9"`,
      "ratio > 2",
      "id = {souths.int_at("id")}",
    ] {
      query = "filter={filter.percent_encode()}"
      worlds.also_get(["/samples?{query}", "/samples/count?{query}"])
      for plant in ["north", "south"] { _ = post_trial(ann, filter: filter, plant: plant) }
    }
  })
}

test "a chemist can't tell that another plant has a table of bands" {
  set_time_limit(5m)
  two_worlds.run(with_server, worlds => {
    for plant in ["north", "south"] { set_up_plant(plant) }
    (sam, cy) = (add_chemist("sam", "south"), add_corporate("cy"))
    norths =
      worlds.secretly(owner: cy, outsiders: [sam], () => post_table(cy, "2026-03-01T00:00:00Z"))
    _ = enter(sam)
    _ = sam.delete("/plants/north/bands/{norths.int_at("id")}")
    for plant in ["north", "south"] {
      _ = post_trial(sam, plant: plant)
      worlds.also_get(["/bands?plant={plant}", "/plants/{plant}/bands"])
    }
  })
}
