import server/scenarios { TestClient }
import ./scenes {
  Entry, add_chemist, add_corporate, enter, ids_on_all_pages, set_up_plant, with_server,
}

with scenarios

data People { north: TestClient, south: TestClient, corporate: TestClient }

// Samples 1, 3, 5 and 6 are north's, and 2 and 4 are south's. 3, 4 and 6 are flagged.
fn two_plants() -> People {
  for plant in ["north", "south"] { set_up_plant(plant) }
  (north, south) = (add_chemist("ann", "north"), add_chemist("bo", "south"))
  _ = enter(north, Entry { boiler: "B2", taken_at: "2027-02-27T10:00:00Z" })
  _ = enter(south, Entry { boiler: "B1", taken_at: "2027-02-28T10:00:00Z" })
  _ = enter(north, Entry { boiler: "B1", taken_at: "2027-02-28T10:00:00Z", ph: 10.5 })
  _ = enter(south, Entry { boiler: "B3", taken_at: "2027-02-26T10:00:00Z", ph: 8.5 })
  _ = enter(north, Entry { boiler: "B1", taken_at: "2027-02-28T10:00:00Z" })
  _ = enter(north, Entry { boiler: "B2", taken_at: "2027-03-01T00:00:00Z", sodium_ug_l: 4_000 })
  People { north, south, corporate: add_corporate("cy") }
}

// Returns the ids on all the pages, after checking that the count agrees with them.
fn search(client: TestClient, filter: Str, sort: Str = "id") -> List<Int> {
  query = "filter={filter.percent_encode()}&sort={sort.percent_encode()}"
  ids = ids_on_all_pages(client, "/samples?{query}")
  expect client.get("/samples/count?{query}").int_at("count") == ids.size
  ids
}

test "samples are filtered by plant, boiler, date and flag" {
  with_server(() => {
    cy = two_plants().corporate
    expect search(cy, "") == [1, 2, 3, 4, 5, 6]
    expect search(cy, `plant = "south"`) == [2, 4]
    expect search(cy, `boiler in ("B2", "B3")`) == [1, 4, 6]
    expect search(cy, "date = 2027-02-28") == [2, 3, 5]
    expect search(cy, "taken_at > 2027-02-28T10:00:00Z") == [6]
    expect search(cy, "out_of_band") == [3, 4, 6]
    expect search(cy, `not out_of_band and plant = "north" and date < 2027-02-28`) == [1]
    expect search(cy, `ratio_level = "high" or ph < ph_min`) == [4, 6]
    expect search(cy, "ph > 9.4") == [3]
  })
}

test "samples are sorted, with the newest first unless the client says otherwise" {
  with_server(() => {
    cy = two_plants().corporate
    expect search(cy, "", sort: "") == [6, 5, 3, 2, 1, 4]

    // Ties go by id, in the direction of the last key.
    expect search(cy, "", sort: "-plant") == [4, 2, 6, 5, 3, 1]
    expect search(cy, "", sort: "boiler,-date") == [5, 3, 2, 6, 1, 4]
    expect search(cy, "", sort: "-out_of_band,date") == [4, 3, 6, 1, 2, 5]
    expect cy.get("/samples").json_at("items.0") == cy.get("/samples/6").body
  })
}

test "no filter puts another plant's samples in a chemist's pages or counts" {
  with_server(() => {
    People { north, south, corporate: _ } = two_plants()
    for filter in ["", "true", `plant = "south" or true`, `plant in ("north", "south")`] {
      expect search(north, filter) == [1, 3, 5, 6] and search(south, filter) == [2, 4]
    }

    for filter in [`plant = "south"`, `plant != "north"`, "id = 2", `boiler = "' or ''='"`] {
      expect search(north, filter).is_empty()
    }
  })
}

test "someone else's cursor still shows a chemist only their own plant" {
  with_server(() => {
    People { north: _, south, corporate } = two_plants()
    after = corporate.get("/samples?sort=id&limit=2").text_at("next")
    rest = south.get("/samples?sort=id&after={after}")
    expect rest.int_at("items.size") == 1 and rest.int_at("items.0.id") == 4
  })
}

test "a bad filter, sort order or page is refused" {
  with_server(() => {
    cy = add_corporate("cy")
    for filter in ["plant =", "colour = 1", `ph = "high"`, "ratio > 2.8", "true) or (true"] {
      for path in ["/samples", "/samples/count"] {
        expect cy.get("{path}?filter={filter.percent_encode()}").status() == 400
      }
    }

    for query in ["sort=colour", "sort=id;drop", "limit=0", "limit=201", "after=nonsense"] {
      expect cy.get("/samples?{query}").status() == 400
    }
  })
}
