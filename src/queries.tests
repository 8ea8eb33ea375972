import server/scenarios { TestClient }
import ./scenes {
  Entry, add_corporate, boilers_on, enter, enter_six_samples, ids_on_all_pages, north_chemist,
  with_server, with_two_plants,
}

with scenarios

// Returns the samples on all the pages, numbered from 1 by their places in `ids`. It checks that
// the count agrees.
fn search(ids: [Int], client: TestClient, filter: Str, sort: Str = "id") -> List<Int> {
  query = "filter={filter.percent_encode()}&sort={sort.percent_encode()}"
  found = ids_on_all_pages(client, "/samples?{query}")
  expect client.get("/samples/count?{query}").int_at("count") == found.size
  found.map(id => 1 + (ids.find(id) else panic("nobody entered that sample")))
}

test "samples are filtered by plant, boiler, date and flag" {
  with_two_plants(cast => {
    (ids, cy) = (enter_six_samples(cast), cast.cy)
    expect search(ids, cy, "") == [1, 2, 3, 4, 5, 6]
    expect search(ids, cy, `plant = "south"`) == [2, 4]
    expect search(ids, cy, `boiler in ("B2", "B3")`) == [1, 4, 6]
    expect search(ids, cy, "date = 2027-02-28") == [2, 3, 5]
    expect search(ids, cy, "taken_at > 2027-02-28T10:00:00Z") == [6]
    expect search(ids, cy, "out_of_band") == [3, 4, 6]
    expect search(ids, cy, `not out_of_band and plant = "north" and date < 2027-02-28`) == [1]
    expect search(ids, cy, `ratio_level = "high" or ph < ph_min`) == [4, 6]
    expect search(ids, cy, "ph > 9.4") == [3]
  })
}

test "samples are sorted, with the newest first unless the client says otherwise" {
  with_two_plants(cast => {
    (ids, cy) = (enter_six_samples(cast), cast.cy)
    expect search(ids, cy, "", sort: "") == [6, 5, 3, 2, 1, 4]

    // Ties go by id, in the direction of the last key.
    expect search(ids, cy, "", sort: "-plant") == [4, 2, 6, 5, 3, 1]
    expect search(ids, cy, "", sort: "boiler,-date") == [5, 3, 2, 6, 1, 4]
    expect search(ids, cy, "", sort: "-out_of_band,date") == [4, 3, 6, 1, 2, 5]
    expect cy.get("/samples").json_at("items.0") == cy.get("/samples/{ids[5]}").body
  })
}

test "no filter puts another plant's samples in a chemist's pages or counts" {
  with_two_plants(cast => {
    (ids, ann, sam) = (enter_six_samples(cast), cast.ann, cast.sam)
    for filter in ["", "true", `plant = "south" or true`, `plant in ("north", "south")`] {
      expect search(ids, ann, filter) == [1, 3, 5, 6] and search(ids, sam, filter) == [2, 4]
    }

    souths_id = "id = {ids[1]}"
    for filter in [`plant = "south"`, `plant != "north"`, souths_id[..], `boiler = "' or ''='"`] {
      expect search(ids, ann, filter).is_empty()
    }
  })
}

test "someone else's cursor still shows a chemist only their own plant" {
  with_two_plants(cast => {
    ids = enter_six_samples(cast)
    after = cast.cy.get("/samples?sort=id&limit=2").text_at("next")
    rest = cast.sam.get("/samples?sort=id&after={after}")
    expect rest.int_at("items.size") == 1 and rest.int_at("items.0.id") == ids[3]
  })
}

test "a bad filter, sort order or page is refused" {
  with_server(() => {
    cy = add_corporate("cy")
    for filter in ["plant =", "colour = 1", `ph = "high"`, "ratio = 2.8", "true) or (true"] {
      for path in ["/samples", "/samples/count"] {
        expect cy.get("{path}?filter={filter.percent_encode()}").status() == 400
      }
    }

    for query in ["sort=colour", "sort=id;drop", "limit=0", "limit=201", "after=nonsense"] {
      expect cy.get("/samples?{query}").status() == 400
    }
  })
}

test "`=` and `in` match a name's case, while the other comparisons ignore that of A to Z" {
  with_server(() => {
    ann = north_chemist()
    for boiler in ["B1", "b1", "B12", "Котёл 1"] { _ = enter(ann, Entry { boiler }) }
    for (filter, boilers) in [
      (`boiler = "b1"`, "b1"),
      (`boiler in ("b1")`, "b1"),
      (`boiler contains "b1"`, "B1 B12 b1"),
      (`boiler starts_with "b"`, "B1 B12 b1"),
      (`boiler like "b_"`, "B1 b1"),
      (`boiler contains "Котёл"`, "Котёл 1"),
      (`boiler contains "котёл"`, ""),
    ] {
      expect boilers_on(ann.get("/samples?sort=boiler&filter={filter.percent_encode()}")) == boilers
    }
  })
}
