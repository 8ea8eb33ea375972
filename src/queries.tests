import tasks
import server/scenarios { Reply, TestClient, checkpoint, served_routes, set_peer, wait }
import ./chemistry { bracket }
import ./label { Label }
import ./scenes {
  Cast, Entry, Operator, Settings, add_chemist, add_corporate, count_of, enter, enter_six_samples,
  expect_refused, get_count, ids_on_all_pages, post_sample, post_search, post_trial, put_inside,
  save_old_search, set_up_plant, with_five_mornings, with_server, with_two_plants,
  with_upgrade_from,
}

with scenarios

// Returns the samples on all the pages, numbered from 1 by their places in `ids`. It checks that
// the count agrees.
fn search(ids: [Int], client: TestClient, filter: Str, sort: Str = "id") -> List<Int> {
  query = "filter={filter.percent_encode()}&sort={sort.percent_encode()}"
  found = ids_on_all_pages(client, "/samples?{query}")
  expect client.get("/samples/count?{query}").int_at("count") == found.size
  found.map(id => 1 + (ids.find(id) else panic("nobody entered that sample")))
}

test "samples are filtered by plant, boiler, date and flag" {
  with_two_plants(cast => {
    (ids, cy) = (enter_six_samples(cast), cast.cy)
    expect search(ids, cy, "") == [1, 2, 3, 4, 5, 6]
    expect search(ids, cy, `plant = "south"`) == [2, 4]
    expect search(ids, cy, `boiler in ("B2", "B3")`) == [1, 4, 6]
    expect search(ids, cy, "date = 2027-02-28") == [2, 3, 5]
    expect search(ids, cy, "taken_at > 2027-02-28T10:00:00Z") == [6]
    expect search(ids, cy, "out_of_band") == [3, 4, 6]
    expect search(ids, cy, `not out_of_band and plant = "north" and date < 2027-02-28`) == [1]
    expect search(ids, cy, `ratio_level = "high" or ph < ph_min`) == [4, 6]
    expect search(ids, cy, "ph > 9.4") == [3]
  })
}

test "samples are sorted, with the newest first unless the client says otherwise" {
  with_two_plants(cast => {
    (ids, cy) = (enter_six_samples(cast), cast.cy)
    expect search(ids, cy, "", sort: "") == [6, 5, 3, 2, 1, 4]

    // Ties go by id, in the direction of the last key.
    expect search(ids, cy, "", sort: "-plant") == [4, 2, 6, 5, 3, 1]
    expect search(ids, cy, "", sort: "boiler,-date") == [5, 3, 2, 6, 1, 4]
    expect search(ids, cy, "", sort: "-out_of_band,date") == [4, 3, 6, 1, 2, 5]
    expect cy.get("/samples").json_at("items.0") == cy.get("/samples/{ids[5]}").body
  })
}

test "no filter puts another plant's samples in a chemist's pages or counts" {
  with_two_plants(cast => {
    (ids, ann, sam) = (enter_six_samples(cast), cast.ann, cast.sam)
    for filter in ["", "true", `plant = "south" or true`, `plant in ("north", "south")`] {
      expect search(ids, ann, filter) == [1, 3, 5, 6] and search(ids, sam, filter) == [2, 4]
    }

    souths_id = "id = {ids[1]}"
    for filter in [`plant = "south"`, `plant != "north"`, souths_id[..], `boiler = "' or ''='"`] {
      expect search(ids, ann, filter).is_empty()
    }
  })
}

test "someone else's cursor still shows a chemist only their own plant" {
  with_two_plants(cast => {
    ids = enter_six_samples(cast)
    after = cast.cy.get("/samples?sort=id&limit=2").text_at("next")
    rest = cast.sam.get("/samples?sort=id&after={after}")
    expect rest.int_at("items.size") == 1 and rest.int_at("items.0.id") == ids[3]
  })
}

test "a bad filter, sort order or page is refused" {
  with_server(() => {
    cy = add_corporate("cy")
    for filter in ["plant =", "colour = 1", `ph = "high"`, "ratio = 2.8", "true) or (true"] {
      for path in ["/samples", "/samples/count"] {
        expect cy.get("{path}?filter={filter.percent_encode()}").status() == 400
      }
    }

    for query in ["sort=colour", "sort=id;drop", "limit=0", "limit=201", "after=nonsense"] {
      expect cy.get("/samples?{query}").status() == 400
    }
  })
}

fn boilers_on(page: Reply) -> Text {
  List.filled_by(page.int_at("items.size"), i => page.text_at("items.{i}.boiler")).join(" ")
}

fn expect_next_refused(reply: Reply) {
  expect reply.status() == 400
  expect reply.body
    == `{"error":"after has to be the value of next from an earlier page in this order"}`
}

test "a `next` is refused with another sort order, except by a count" {
  with_five_mornings(ann => {
    first = ann.get("/samples?sort=taken_at&limit=2")
    after = "after={first.text_at("next")}"
    expect boilers_on(first) == "B1 B2"
    expect boilers_on(ann.get("/samples?sort=taken_at&{after}")) == "B3 B4 B5"
    expect ann.get("/samples/count?{after}").int_at("count") == 5
    for sort in ["sort=ph&", "sort=-taken_at&", ""] {
      expect_next_refused(ann.get("/samples?{sort}{after}"))
    }

    for (sort, other) in [("ratio", "-ratio"), ("boiler,ph", "boiler,-ph")] {
      next = ann.get("/samples?sort={sort}&limit=2").text_at("next")
      expect_next_refused(ann.get("/samples?sort={other}&after={next}"))
    }

    unsorted = ann.get("/samples?limit=2").text_at("next")
    expect boilers_on(ann.get("/samples?sort=-taken_at&after={unsorted}")) == "B3 B2 B1"
  })
}

type SortField = id | boiler | taken_at | date | ph | ratio | out_of_band
data SortKey { field: SortField, is_descending: Bool }
type SortKeys = List<SortKey> where it.size <= 3

fn sort_text(keys: [SortKey], separator: Str = ",") -> Text {
  keys.map(key => "{if key.is_descending { "-" } else { "" }}{key.field.name}").join(separator)
}

// These keys, and each way to reverse, drop or repeat one of them.
fn orders_near(keys: List<SortKey>) -> List<List<SortKey>> {
  var orders: List<List<SortKey>> = [keys, keys.reversed()]
  for at, key in keys {
    reversed = SortKey { ..key, is_descending: not key.is_descending }
    changes: List<List<SortKey>> = [[reversed], [], [key, key]]
    for changed in changes { orders.push(copy keys[..at] + changed + copy keys[at + 1..]) }
  }

  orders
}

test "a `next` gives the rest of its own order, and is refused in any other" (
  keys: SortKeys,
  others: SortKeys,
) {
  set_time_limit(120s)
  with_five_mornings(ann => {
    by_default: List<SortKey> = [SortKey { field: :taken_at, is_descending: true }]
    own = if keys.is_empty() { by_default } else { keys }
    first = ann.get("/samples?sort={sort_text(keys)}&limit=2")
    whole = boilers_on(ann.get("/samples?sort={sort_text(keys)}"))
    for at, order in orders_near(own) + [others, []] {
      saved = post_search(ann, "Order {at}", "", sort_text(order, ", ")).int_at("id")
      for path in ["/samples?sort={sort_text(order)}&", "/searches/{saved}/samples?"] {
        rest = ann.get("{path}after={first.text_at("next")}")
        if order == own or (order.is_empty() and own == by_default) {
          expect "{boilers_on(first)} {boilers_on(rest)}" == whole
        } else {
          expect_next_refused(rest)
        }
      }
    }
  })
}

// Ann has entered one sample whose ratio is high, and two that aren't flagged.
fn with_one_high_sample(scene: fn(TestClient)) {
  with_server(() => {
    set_up_plant("north")
    ann = add_chemist("ann", "north")
    for sodium_ug_l in [3_600, 3_100, 3_100] { _ = enter(ann, Entry { sodium_ug_l }) }
    scene(ann)
  })
}

test "a search with an unknown parameter is refused, though a count takes a list's" {
  with_one_high_sample(ann => {
    expect_refused(ann.get("/samples/count?out_of_band=true"), "out_of_band")
    expect_refused(ann.get("/samples?plant=north"), "plant")
    expect_refused(ann.get("/samples/count?filtre=out_of_band"), "filtre")
    expect ann.get("/samples/count?filter=out_of_band&sort=boiler&limit=5").int_at("count") == 1
    expect ann.get("/samples/count?sort=colour&limit=0&after=nonsense").int_at("count") == 3
  })
}

test "a saved search can be paged, but can't be given another filter" {
  with_one_high_sample(ann => {
    path = "/searches/{post_search(ann, "All", "ph > 0").int_at("id")}"
    expect ann.get("{path}/count").int_at("count") == 3
    for end in ["count", "samples"] {
      expect_refused(ann.get("{path}/{end}?filter=out_of_band"), "filter")
    }

    first = ann.get("{path}/samples?limit=2")
    expect first.int_at("items.size") == 2
    rest = "limit=2&after={first.text_at("next")}"
    expect ann.get("{path}/samples?{rest}").int_at("items.size") == 1
    expect ann.get("{path}/count?{rest}").int_at("count") == 3
  })
}

// Near misses, what only some searches take, and names that are odd to decode.
const tempting_names: [Str; 14] = [
  "filter", "sort", "limit", "after", "Filter", "filter[]", "filter ", "sort.by", "offset", "id",
  "ratio_level", "limit=1&after", "é", "",
]

// This finds each route that lists or counts samples by itself, including any that's added later.
test "each search takes just its own parameters, wherever they are in the query" (drawn: Label) {
  with_one_high_sample(ann => {
    id = post_search(ann, "All", "").int_at("id")
    routes = served_routes().filter(((method, route)) => {
      method == "GET" and (route.ends_with("/samples") or route.ends_with("/count"))
    })

    expect routes.size >= search_routes.size
    for (_, route) in routes {
      path = route.replace(":id", "{id}")
      for name in tempting_names.map(each => copy each) + [drawn] {
        is_taken = name is "limit" | "after" or (name is "filter" | "sort" and route == path)
        (pair, other) = if name == "limit" {
          ("limit=9", "after=")
        } else {
          ("{name.percent_encode()}=", "limit=9")
        }

        for query in [copy pair, "{other}&{pair}", "&{pair}&{other}"] {
          reply = ann.get("{path}?{query}")
          if is_taken {
            expect reply.status() == 200
          } else {
            expect reply.status() == 400 and reply.contains(name)
          }
        }
      }

      expect_refused(ann.get("{path}?out_of_band"), "out_of_band")
    }
  })
}

fn expect_level_refused(reply: Reply, field: Str) {
  values = if field == "ph_level" {
    `"low", "within" or "high"`
  } else {
    `"low", "within", "high" or "undefined"`
  }

  expect_refused(reply, field, values)
}

test "a filter with a level that doesn't exist, or that puts levels in order, isn't run or saved" {
  with_one_high_sample(ann => {
    for (field, filter) in [
      ("ratio_level", `ratio_level = "HIGH"`),
      ("ph_level", `ph_level in ("low", "hi")`),
      ("ph_level", `ph_level = "undefined"`),
      ("ratio_level", `ratio_level > "low"`),
      ("ratio_level", `ratio_level contains "hi"`),
      ("ratio_level", `out_of_band or not (ratio_level != "Within")`),
    ] {
      for path in ["/samples", "/samples/count"] {
        expect_level_refused(ann.get("{path}?filter={filter.percent_encode()}"), field)
      }

      expect_level_refused(post_search(ann, "Bad", filter), field)
    }

    expect ann.get("/searches").int_at("items.size") == 0
  })
}

test "real levels are matched and sorted by, and an unknown plant or boiler matches nothing" {
  with_one_high_sample(ann => {
    for (filter, total) in [
      (`ratio_level = "high"`, 1),
      (`ratio_level != "high"`, 2),
      (`ratio_level in ("low", "undefined")`, 0),
      (`boiler = "HIGH"`, 0),
      (`plant = "nowhere"`, 0),
    ] {
      expect count_of(ann, filter) == total
    }

    expect ann.get("/samples?sort=ratio_level").text_at("items.0.ratio_level") == "high"
  })
}

test "a search that was saved with a bad level is refused when it's run, and can be deleted" {
  with_one_high_sample(ann => {
    path = save_old_search(ann, `ratio_level = "HIGH"`)
    for end in ["count", "samples"] { expect_level_refused(ann.get("{path}/{end}"), "ratio_level") }
    expect ann.delete(path).status() == 204
  })
}

const operands: [Str; 12] = [
  `"low"`,
  `"within"`,
  `"high"`,
  `"undefined"`,
  `"Low"`,
  `"high "`,
  `""`,
  "high",
  "1",
  "true",
  "boiler",
  "ph_level",
]

// Each comparison of the field, with the levels that it matches, or none if it's not allowed.
fn comparisons_of(field: Str, levels: [Str]) -> List<(Text, List<Text>?)> {
  var found: List<(Text, List<Text>?)> = [
    (copy field, none),
    ("{field} = null", none),
    ("{field} != null", none),
    ("{field}.any()", none),
  ]
  for operand in operands {
    level = levels.first_where(each => operand == "\"{each}\"")
    same: List<Text>? = level.map(it => [copy it])
    others: List<Text>? = level.map(it => levels.filter(each => each != it).map(each => copy each))
    found.append([("{field} = {operand}", same), ("{field} != {operand}", others)])
    if operand != "ph_level" { found.push(("{operand} = {field}", same)) }
    if operand.starts_with(`"`) {
      found.push(("{field} in ({operand})", same))
      found.push(("{field} not in ({operand})", others))
      found.push(("{field} in (\"low\", {operand})", same.map(it => it + ["low"])))
    }

    for sign in ["<", "<=", ">", ">=", "contains", "starts_with", "like", "not like"] {
      found.push(("{field} {sign} {operand}", none))
    }
  }

  found
}

test "wherever a level is compared, the answer is right or it's refused" (settings: Settings) {
  set_time_limit(120s)
  with_server(() => {
    set_up_plant("north")
    ann = add_chemist("ann", "north")
    entered = [
      Entry { sodium_ug_l: 1_000, ph: 10.5 },
      Entry {},
      Entry { sodium_ug_l: 3_600 },
      Entry { phosphate_ug_l: 0, ph: 8.5 },
    ].map(entry => post_sample(ann, entry))

    levels: [Str; 4] = ["low", "within", "high", "undefined"]
    for (field, count) in [("ratio_level", 4), ("ph_level", 3)] {
      for (comparison, matched) in comparisons_of(field, levels[..count]) {
        filter = put_inside(comparison, settings)
        reply = get_count(ann, filter)
        if matched is some(wanted) {
          expect reply.int_at("count") == entered.count(sample => wanted.has(sample.text_at(field)))
        } else {
          expect_level_refused(reply, field)
        }
      }
    }
  })
}

// Sixty searches, which `clients` share. Each is saved first, if it's to be run as a saved one.
fn crowd_of(clients: [TestClient], route: Str) -> List<(TestClient, Text)> {
  paths = clients.map(client => {
    route.replace(":id", "{post_search(client, "All", "").int_at("id")}")
  })

  List.filled_by(60, i => (copy clients[i % clients.size], copy paths[i % clients.size]))
}

// In a test a statement takes no time. So this slows the database down until the crowd has signed
// in, makes the statements that it's then running take five seconds, and lets `call`'s be quick.
fn expect_no_wait(crowd: [(TestClient, Text)], call: concurrent fn()) {
  set_peer("sql", :slow(100ms))
  _ = tasks.map_index(crowd.size + 1, i => {
    if crowd.get(i) is some((client, path)) {
      expect client.get(path).status() == 200
      return
    }

    wait(1.5s)
    set_peer("sql", :slow(5s))
    wait(200ms)
    set_peer("sql", :ok)
    began = checkpoint().at
    call()
    expect Duration.from_ms(checkpoint().at - began) < 1s
  })
}

const search_routes: [Str; 4] = [
  "/samples", "/samples/count", "/searches/:id/samples", "/searches/:id/count",
]

test "slow searches don't hold up a new sample, however many accounts send them" {
  set_time_limit(120s)
  with_two_plants(cast => {
    _ = enter_six_samples(cast)
    searchers = [cast.ann] + List.filled_by(each(0, 9), i => add_corporate("engineer-{i}"))
    expect_no_wait(crowd_of(searchers, each(search_routes)), () => { _ = enter(cast.sam) })
  })
}

test "one account's slow searches don't hold up another's" {
  set_time_limit(120s)
  with_two_plants(cast => {
    _ = enter_six_samples(cast)
    crowd = crowd_of([cast.ann], each(search_routes))
    expect_no_wait(crowd, () => { expect cast.sam.get("/samples/count").int_at("count") == 2 })
  })
}

// ## Searching by ratio

const tenth_of_march: Str = "2026-03-10T08:00:00Z"

// S is south's, and the rest are north's. Their ratios' limits are 2.30 and 2.80.
table Lettered | letter: Str | boiler: Str | sodium: Int | phosphate: Int {
  high         | "H"         | "B1"        | 3_600       | 5_000
  within       | "W"         | "B1"        | 3_100       | 5_000
  low          | "L"         | "B2"        | 2_500       | 5_000
  no_ratio     | "N"         | "B2"        | 3_000       | 0
  doubled      | "D"         | "B2"        | 7_200       | 10_000
  zero         | "Z"         | "B1"        | 0           | 5_000
  souths       | "S"         | "B1"        | 3_800       | 5_000
}

fn enter_lettered(cast: Cast, samples: [Lettered]) {
  for sample in samples {
    wait(1s)
    entry = Entry {
      boiler: sample.boiler,
      taken_at: tenth_of_march,
      sodium_ug_l: sample.sodium,
      phosphate_ug_l: sample.phosphate,
    }

    _ = enter(if sample is :souths { cast.sam } else { cast.ann }, entry)
  }
}

// The samples on all of a list's pages. `path` has to have a query.
fn letters_on(client: TestClient, path: Str, limit: Int) -> Text {
  ids_on_all_pages(client, path, limit)
    .map(id => {
      shown = client.get("/samples/{id}")
      amounts = (shown.int_at("sodium_ug_l"), shown.int_at("phosphate_ug_l"))
      Lettered.all.first_where(each => (each.sodium, each.phosphate) == amounts)?.letter
        else panic("nobody entered that sample")
    })
    .join("")
}

// This checks that the count agrees, and that pages of one have the same order as a single page.
fn letters(client: TestClient, filter: Str = "", sort: Str = "id") -> Text {
  query = "filter={filter.percent_encode()}&sort={sort}"
  found = letters_on(client, "/samples?{query}", 200)
  expect letters_on(client, "/samples?{query}", 1) == found
  expect client.get("/samples/count?{query}").int_at("count") == found.size
  found
}

fn expect_searches_by_ratio(cast: Cast) {
  Cast { ann, sam, cy } = cast
  expect letters(ann, "ratio > 2.9") == "HD"
  expect letters(cy, "ratio > 2.9") == "HDS" and letters(sam, "ratio > 2.9") == "S"
  expect letters(ann, "ratio >= 2.4 and ratio <= 2.7") == "W"
  expect letters(ann, "2.2 > ratio") == "LZ" and letters(ann, "ratio < ratio_min") == "LZ"
  expect letters(ann, "ratio >= 0") == "HWLDZ" and letters(ann, "not (ratio >= 0)") == "N"
  expect letters(ann, `ratio_level = "undefined"`) == "N"

  expect letters(ann, sort: "ratio") == "ZLWHDN" and letters(ann, sort: "-ratio") == "DHWLZN"
  expect letters(cy, sort: "-ratio") == "SDHWLZN"
  expect letters(ann, sort: "boiler,-ratio") == "HWZDLN"
  expect letters(ann, sort: "-ratio,boiler") == "HDWLZN"
}

test "samples are filtered and sorted by ratio, and those with none come last" {
  with_two_plants(cast => {
    enter_lettered(cast, Lettered.all)
    expect_searches_by_ratio(cast)
  })
}

test "a saved search and a trial can use the ratio" {
  with_two_plants(cast => {
    enter_lettered(cast, Lettered.all)
    path = "/searches/{post_search(cast.ann, "High", "ratio > 2.5", sort: "-ratio").int_at("id")}"
    expect letters_on(cast.ann, "{path}/samples?", each(1, 200)) == "DHW"
    expect cast.ann.get("{path}/count").int_at("count") == 3
    expect post_trial(cast.ann, [bracket(0, 2.70, 3.00, 9.20, 9.80)], "ratio > 2.5").body
      == `{"samples":3,"newly_flagged":1,"newly_cleared":2}`
  })
}

test "samples from before the ratio could be searched are found and sorted like new ones" {
  stored: sql.Sql = """
    insert into sample (
      plant, taken_at, date, entered_by, ph, pressure_kpa, ratio_min, ratio_max, ph_min, ph_max,
      ph_level, id, boiler, sodium_ug_l, phosphate_ug_l, ratio_level, out_of_band)
    select 'north', '2026-03-10T08:00:00Z', '2026-03-10', 2, 9.40, 12000, 2.30, 2.80, 9.10, 9.90,
      'within', *
    from (values
      (1773133200000417, 'B1', 3600, 5000, 'high', true),
      (1773133201000082, 'B1', 3100, 5000, 'within', false),
      (1773133202000935, 'B2', 2500, 5000, 'low', true),
      (1773133203000260, 'B2', 3000, 0, 'undefined', true)) stored
    """

  with_upgrade_from(:before_ratio_search, stored, ann => {
    set_up_plant("south")
    cast = Cast { ann, sam: add_chemist("sam", "south"), cy: add_corporate("cy") }
    enter_lettered(cast, [:doubled, :zero, :souths])
    expect_searches_by_ratio(cast)

    reply = `{"id":1773133200000417,"plant":"north","boiler":"B1",`
      + `"taken_at":"2026-03-10T08:00:00.000Z","date":"2026-03-10","entered_by":2,`
      + `"sodium_ug_l":3600,"phosphate_ug_l":5000,"ph":9.40,"pressure_kpa":12000,"ratio":2.974,`
      + `"band_table":0,"ratio_min":2.30,"ratio_max":2.80,"ph_min":9.10,"ph_max":9.90,`
      + `"ratio_level":"high","ph_level":"within","out_of_band":true}`
    expect ann.get("/samples/1773133200000417").body == reply
    expect ann.get("/samples?sort=-ratio").json_at("items.1") == reply
  })
}

test "a search goes by the exact ratio, so it agrees with the flag and not with what's shown" {
  with_two_plants(cast => {
    // With a millimole of phosphate, the second of these is exactly 2.8. All are shown as 2.800.
    [over, on, under] = [64_373, 64_372, 64_371].map(sodium_ug_l => {
      enter(cast.ann, Entry { sodium_ug_l, phosphate_ug_l: 94_971 })
    }) else panic("there are three")

    for (filter, wanted) in [
      (`ratio_level = "high"`, [over][..]),
      ("ratio > ratio_max", [over][..]),
      ("ratio > 2.8", [over][..]),
      ("ratio >= 2.8", [on, over][..]),
      ("ratio > 2.7{"9".repeat(60)}", [on, over][..]),
      ("ratio < 2.8", [under][..]),
      ("ratio <= ratio_max", [under, on][..]),
      ("ratio < 2.8{"0".repeat(60)}1", [under, on][..]),
    ] {
      path = "/samples?sort=ratio&filter={filter.percent_encode()}"
      expect ids_on_all_pages(cast.ann, path) == wanted
    }
  })
}

// ## Against a model

// These include ties between very different amounts, the lowest and highest ratios, and two that
// are as close as ratios can be.
const odd_amounts: [(Int, Int); 12] = [
  (0, 0),
  (3_000, 0),
  (0, 1),
  (0, 1_000_000_000),
  (1, 1_000_000_000),
  (1, 3_000),
  (333_333, 999_999_000),
  (64_372, 94_971),
  (643_720_000, 949_710_000),
  (999_999_998, 999_999_999),
  (999_999_999, 1_000_000_000),
  (1_000_000_000, 1),
]

data Modeled { id: Int, boiler: Text, sodium: Int, phosphate: Int }

fn sign(difference: i128) -> Int { Int(difference > 0) - Int(difference < 0) }

// Negative if `first` comes before `second` by this field of a sort order.
fn order_by(field: Str, first: Modeled, second: Modeled) -> Int {
  direction = if field.starts_with("-") { -1 } else { 1 }
  match field.trim_prefix("-") {
    "id" => direction * sign(first.id - second.id)
    "boiler" => direction * (Int(first.boiler > second.boiler) - Int(first.boiler < second.boiler))
    "ratio" if first.phosphate == 0 or second.phosphate == 0 =>
      Int(first.phosphate == 0) - Int(second.phosphate == 0)
    else => direction * sign(first.sodium * second.phosphate - second.sodium * first.phosphate)
  }
}

fn comes_before(sort: Str, first: Modeled, second: Modeled) -> Bool {
  var fields = sort.split(',').list()
  fields.push(if fields[fields.size - 1].starts_with("-") { "-id" } else { "id" })
  fields.map(field => order_by(field, first, second)).first_where(it => it != 0) == some(-1)
}

// In units of the 22nd place. The last two are on either side of 999,999,999 to 1,000,000,000.
const limits: [i128; 5] = [
  0,
  28_000_000_000_000_000_000_000,
  41_309_699_869_508,
  41_309_699_828_198_782_079_164,
  41_309_699_828_198_782_079_165,
]

type Inequality = Operator where it is :less | :at_most | :greater | :at_least
type LimitAt = Int where 0 <= it < 5
data Condition { operator: Inequality, at: LimitAt, is_reversed: Bool, is_negated: Bool }

fn Condition.filter(self) -> Text {
  limit = "{limits[@at]}e-22"
  (left, right) = if @is_reversed { (limit[..], "ratio"[..]) } else { ("ratio"[..], limit[..]) }
  "{if @is_negated { "not" } else { "" }} ({left} {@operator.text} {right})"
}

fn Condition.matches(self, sample: Modeled) -> Bool {
  one: i128 = 10_000_000_000_000_000_000_000
  side = sign(one * sample.sodium * 94_971 - limits[@at] * sample.phosphate * 22_990)
  is_true = sample.phosphate > 0 and @operator.sides.has(if @is_reversed { -side } else { side })
  is_true != @is_negated
}

const sorts: [Str; 8] = [
  "ratio", "-ratio", "ratio,-boiler", "-ratio,boiler", "boiler,-ratio", "-boiler,ratio",
  "boiler,ratio,-id", "-ratio,ratio",
]

type Conditions = List<Condition> where it.size <= 2
type PageSize = Int where 1 <= it <= 5

test "paging through a search by ratio gives each match once, in order, as many as its count" (
  conditions: Conditions,
  limit: PageSize,
) {
  set_time_limit(120s)
  with_two_plants(cast => {
    var samples = List<Modeled>()
    for boiler in ["B2", "B1"] {
      for (sodium, phosphate) in odd_amounts {
        id = enter(cast.ann, Entry { boiler, sodium_ug_l: sodium, phosphate_ug_l: phosphate })
        samples.push(Modeled { id, boiler, sodium, phosphate })
      }
    }

    _ = enter(cast.sam)
    samples.retain(sample => conditions.all(each => each.matches(sample)))
    query = "filter={conditions.map(each => each.filter()).join(" and ").percent_encode()}"
    expect cast.ann.get("/samples/count?{query}").int_at("count") == samples.size
    for sort in sorts {
      samples.sort_with((first, second) => comes_before(sort, first, second))
      expect ids_on_all_pages(cast.ann, "/samples?{query}&sort={sort}", limit)
        == samples.map(each => each.id)
    }
  })
}
