import tasks
import server/scenarios { Reply, TestClient }
import ./scenes {
  Entry, add_corporate, boilers_on, enter, enter_six_samples, ids_on_all_pages, north_chemist,
  post_search, with_five_mornings, with_server, with_two_plants,
}

with scenarios

// Returns the samples on all the pages, numbered from 1 by their places in `ids`. It checks that
// the count agrees.
fn search(ids: [Int], client: TestClient, filter: Str, sort: Str = "id") -> List<Int> {
  query = "filter={filter.percent_encode()}&sort={sort.percent_encode()}"
  found = ids_on_all_pages(client, "/samples?{query}")
  expect client.get("/samples/count?{query}").int_at("count") == found.size
  found.map(id => 1 + (ids.find(id) else panic("nobody entered that sample")))
}

test "samples are filtered by plant, boiler, date and flag" {
  with_two_plants(cast => {
    (ids, cy) = (enter_six_samples(cast), cast.cy)
    expect search(ids, cy, "") == [1, 2, 3, 4, 5, 6]
    expect search(ids, cy, `plant = "south"`) == [2, 4]
    expect search(ids, cy, `boiler in ("B2", "B3")`) == [1, 4, 6]
    expect search(ids, cy, "date = 2027-02-28") == [2, 3, 5]
    expect search(ids, cy, "taken_at > 2027-02-28T10:00:00Z") == [6]
    expect search(ids, cy, "out_of_band") == [3, 4, 6]
    expect search(ids, cy, `not out_of_band and plant = "north" and date < 2027-02-28`) == [1]
    expect search(ids, cy, `ratio_level = "high" or ph < ph_min`) == [4, 6]
    expect search(ids, cy, "ph > 9.4") == [3]
  })
}

test "samples are sorted, with the newest first unless the client says otherwise" {
  with_two_plants(cast => {
    (ids, cy) = (enter_six_samples(cast), cast.cy)
    expect search(ids, cy, "", sort: "") == [6, 5, 3, 2, 1, 4]

    // Ties go by id, in the direction of the last key.
    expect search(ids, cy, "", sort: "-plant") == [4, 2, 6, 5, 3, 1]
    expect search(ids, cy, "", sort: "boiler,-date") == [5, 3, 2, 6, 1, 4]
    expect search(ids, cy, "", sort: "-out_of_band,date") == [4, 3, 6, 1, 2, 5]
    expect cy.get("/samples").json_at("items.0") == cy.get("/samples/{ids[5]}").body
  })
}

test "no filter puts another plant's samples in a chemist's pages or counts" {
  with_two_plants(cast => {
    (ids, ann, sam) = (enter_six_samples(cast), cast.ann, cast.sam)
    for filter in ["", "true", `plant = "south" or true`, `plant in ("north", "south")`] {
      expect search(ids, ann, filter) == [1, 3, 5, 6] and search(ids, sam, filter) == [2, 4]
    }

    souths_id = "id = {ids[1]}"
    for filter in [`plant = "south"`, `plant != "north"`, souths_id[..], `boiler = "' or ''='"`] {
      expect search(ids, ann, filter).is_empty()
    }
  })
}

test "someone else's cursor still shows a chemist only their own plant" {
  with_two_plants(cast => {
    ids = enter_six_samples(cast)
    after = cast.cy.get("/samples?sort=id&limit=2").text_at("next")
    rest = cast.sam.get("/samples?sort=id&after={after}")
    expect rest.int_at("items.size") == 1 and rest.int_at("items.0.id") == ids[3]
  })
}

test "a bad filter, sort order or page is refused" {
  with_server(() => {
    cy = add_corporate("cy")
    for filter in ["plant =", "colour = 1", `ph = "high"`, "ratio = 2.8", "true) or (true"] {
      for path in ["/samples", "/samples/count"] {
        expect cy.get("{path}?filter={filter.percent_encode()}").status() == 400
      }
    }

    for query in ["sort=colour", "sort=id;drop", "limit=0", "limit=201", "after=nonsense"] {
      expect cy.get("/samples?{query}").status() == 400
    }
  })
}

test "`=` and `in` match a name's case, while the other comparisons ignore that of A to Z" {
  with_server(() => {
    ann = north_chemist()
    for boiler in ["B1", "b1", "B12", "Котёл 1"] { _ = enter(ann, Entry { boiler }) }
    for (filter, boilers) in [
      (`boiler = "b1"`, "b1"),
      (`boiler in ("b1")`, "b1"),
      (`boiler contains "b1"`, "B1 B12 b1"),
      (`boiler starts_with "b"`, "B1 B12 b1"),
      (`boiler like "b_"`, "B1 b1"),
      (`boiler contains "Котёл"`, "Котёл 1"),
      (`boiler contains "котёл"`, ""),
    ] {
      expect boilers_on(ann.get("/samples?sort=boiler&filter={filter.percent_encode()}")) == boilers
    }
  })
}

fn expect_next_refused(reply: Reply) {
  expect reply.status() == 400
  expect reply.body
    == `{"error":"after has to be the value of next from an earlier page in this order"}`
}

test "a `next` is refused with another sort order, except by a count" {
  with_five_mornings(ann => {
    first = ann.get("/samples?sort=taken_at&limit=2")
    after = "after={first.text_at("next")}"
    expect boilers_on(first) == "B1 B2"
    expect boilers_on(ann.get("/samples?sort=taken_at&{after}")) == "B3 B4 B5"
    expect ann.get("/samples/count?{after}").int_at("count") == 5
    for sort in ["sort=ph&", "sort=-taken_at&", ""] {
      expect_next_refused(ann.get("/samples?{sort}{after}"))
    }

    for (sort, other) in [("ratio", "-ratio"), ("boiler,ph", "boiler,-ph")] {
      next = ann.get("/samples?sort={sort}&limit=2").text_at("next")
      expect_next_refused(ann.get("/samples?sort={other}&after={next}"))
    }

    unsorted = ann.get("/samples?limit=2").text_at("next")
    expect boilers_on(ann.get("/samples?sort=-taken_at&after={unsorted}")) == "B3 B2 B1"
  })
}

test "a `next` is tied to its sort order as it was asked for, and not to its filter" {
  with_five_mornings(ann => {
    after = "after={ann.get("/samples?sort=taken_at&limit=2").text_at("next")}"
    filter = `boiler != "B4"`.percent_encode()
    expect boilers_on(ann.get("/samples?sort=taken_at&filter={filter}&{after}")) == "B3 B5"
    expect_next_refused(ann.get("/samples?sort=taken_at,id&{after}"))
  })
}

type SortField = id | boiler | taken_at | date | ph | ratio | out_of_band
data SortKey { field: SortField, is_descending: Bool }
type SortKeys = List<SortKey> where it.size <= 3

fn sort_text(keys: [SortKey], separator: Str = ",") -> Text {
  keys.map(key => "{if key.is_descending { "-" } else { "" }}{key.field.name}").join(separator)
}

// These keys, and each way to reverse, drop or repeat one of them.
fn orders_near(keys: List<SortKey>) -> List<List<SortKey>> {
  var orders: List<List<SortKey>> = [keys, keys.reversed()]
  for at, key in keys {
    reversed = SortKey { ..key, is_descending: not key.is_descending }
    changes: List<List<SortKey>> = [[reversed], [], [key, key]]
    for changed in changes { orders.push(copy keys[..at] + changed + copy keys[at + 1..]) }
  }

  orders
}

test "a `next` gives the rest of its own order, and is refused in any other" (
  keys: SortKeys,
  others: SortKeys,
) {
  set_time_limit(120s)
  with_five_mornings(ann => {
    by_default: List<SortKey> = [SortKey { field: :taken_at, is_descending: true }]
    own = if keys.is_empty() { by_default } else { keys }
    first = ann.get("/samples?sort={sort_text(keys)}&limit=2")
    whole = boilers_on(ann.get("/samples?sort={sort_text(keys)}"))
    for at, order in orders_near(own) + [others, []] {
      saved = post_search(ann, "Order {at}", "", sort_text(order, ", ")).int_at("id")
      for path in ["/samples?sort={sort_text(order)}&", "/searches/{saved}/samples?"] {
        rest = ann.get("{path}after={first.text_at("next")}")
        if order == own or (order.is_empty() and own == by_default) {
          expect "{boilers_on(first)} {boilers_on(rest)}" == whole
        } else {
          expect_next_refused(rest)
        }
      }
    }
  })
}
