// Filtering and sorting by the exact ratio, through the routes.
import sql
import server/scenarios { TestClient, wait }
import ./chemistry { bracket }
import ./scenes {
  Cast, Entry, Operator, add_chemist, add_corporate, enter, ids_on_all_pages, post_search,
  post_trial, set_up_plant, with_two_plants, with_upgrade_from,
}

with scenarios

const tenth_of_march: Str = "2026-03-10T08:00:00Z"

// S is south's, and the rest are north's. Their ratios' limits are 2.30 and 2.80.
table Lettered | letter: Str | boiler: Str | sodium: Int | phosphate: Int {
  high         | "H"         | "B1"        | 3_600       | 5_000
  within       | "W"         | "B1"        | 3_100       | 5_000
  low          | "L"         | "B2"        | 2_500       | 5_000
  no_ratio     | "N"         | "B2"        | 3_000       | 0
  doubled      | "D"         | "B2"        | 7_200       | 10_000
  zero         | "Z"         | "B1"        | 0           | 5_000
  souths       | "S"         | "B1"        | 3_800       | 5_000
}

fn enter_lettered(cast: Cast, samples: [Lettered]) {
  for sample in samples {
    wait(1s)
    entry = Entry {
      boiler: sample.boiler,
      taken_at: tenth_of_march,
      sodium_ug_l: sample.sodium,
      phosphate_ug_l: sample.phosphate,
    }

    _ = enter(if sample is :souths { cast.sam } else { cast.ann }, entry)
  }
}

// The samples on all of a list's pages. `path` has to have a query.
fn letters_on(client: TestClient, path: Str, limit: Int) -> Text {
  ids_on_all_pages(client, path, limit)
    .map(id => {
      shown = client.get("/samples/{id}")
      amounts = (shown.int_at("sodium_ug_l"), shown.int_at("phosphate_ug_l"))
      Lettered.all.first_where(each => (each.sodium, each.phosphate) == amounts)?.letter
        else panic("nobody entered that sample")
    })
    .join("")
}

// This checks that the count agrees, and that pages of one have the same order as a single page.
fn letters(client: TestClient, filter: Str = "", sort: Str = "id") -> Text {
  query = "filter={filter.percent_encode()}&sort={sort}"
  found = letters_on(client, "/samples?{query}", 200)
  expect letters_on(client, "/samples?{query}", 1) == found
  expect client.get("/samples/count?{query}").int_at("count") == found.size
  found
}

fn expect_searches_by_ratio(cast: Cast) {
  Cast { ann, sam, cy } = cast
  expect letters(ann, "ratio > 2.9") == "HD"
  expect letters(cy, "ratio > 2.9") == "HDS" and letters(sam, "ratio > 2.9") == "S"
  expect letters(ann, "ratio >= 2.4 and ratio <= 2.7") == "W"
  expect letters(ann, "2.2 > ratio") == "LZ" and letters(ann, "ratio < ratio_min") == "LZ"
  expect letters(ann, "ratio >= 0") == "HWLDZ" and letters(ann, "not (ratio >= 0)") == "N"
  expect letters(ann, `ratio_level = "undefined"`) == "N"

  expect letters(ann, sort: "ratio") == "ZLWHDN" and letters(ann, sort: "-ratio") == "DHWLZN"
  expect letters(cy, sort: "-ratio") == "SDHWLZN"
  expect letters(ann, sort: "boiler,-ratio") == "HWZDLN"
  expect letters(ann, sort: "-ratio,boiler") == "HDWLZN"
}

test "samples are filtered and sorted by ratio, and those with none come last" {
  with_two_plants(cast => {
    enter_lettered(cast, Lettered.all)
    expect_searches_by_ratio(cast)
  })
}

test "a saved search and a trial can use the ratio" {
  with_two_plants(cast => {
    enter_lettered(cast, Lettered.all)
    path = "/searches/{post_search(cast.ann, "High", "ratio > 2.5", sort: "-ratio").int_at("id")}"
    expect letters_on(cast.ann, "{path}/samples?", each(1, 200)) == "DHW"
    expect cast.ann.get("{path}/count").int_at("count") == 3
    expect post_trial(cast.ann, [bracket(0, 2.70, 3.00, 9.20, 9.80)], "ratio > 2.5").body
      == `{"samples":3,"newly_flagged":1,"newly_cleared":2}`
  })
}

test "samples from before the ratio could be searched are found and sorted like new ones" {
  stored: sql.Sql = """
    insert into sample (
      plant, taken_at, date, entered_by, ph, pressure_kpa, ratio_min, ratio_max, ph_min, ph_max,
      ph_level, id, boiler, sodium_ug_l, phosphate_ug_l, ratio_level, out_of_band)
    select 'north', '2026-03-10T08:00:00Z', '2026-03-10', 2, 9.40, 12000, 2.30, 2.80, 9.10, 9.90,
      'within', *
    from (values
      (1773133200000417, 'B1', 3600, 5000, 'high', true),
      (1773133201000082, 'B1', 3100, 5000, 'within', false),
      (1773133202000935, 'B2', 2500, 5000, 'low', true),
      (1773133203000260, 'B2', 3000, 0, 'undefined', true)) stored
    """

  with_upgrade_from(:before_ratio_search, stored, ann => {
    set_up_plant("south")
    cast = Cast { ann, sam: add_chemist("sam", "south"), cy: add_corporate("cy") }
    enter_lettered(cast, [:doubled, :zero, :souths])
    expect_searches_by_ratio(cast)

    reply = `{"id":1773133200000417,"plant":"north","boiler":"B1",`
      + `"taken_at":"2026-03-10T08:00:00.000Z","date":"2026-03-10","entered_by":2,`
      + `"sodium_ug_l":3600,"phosphate_ug_l":5000,"ph":9.40,"pressure_kpa":12000,"ratio":2.974,`
      + `"band_table":0,"ratio_min":2.30,"ratio_max":2.80,"ph_min":9.10,"ph_max":9.90,`
      + `"ratio_level":"high","ph_level":"within","out_of_band":true}`
    expect ann.get("/samples/1773133200000417").body == reply
    expect ann.get("/samples?sort=-ratio").json_at("items.1") == reply
  })
}

test "a search goes by the exact ratio, so it agrees with the flag and not with what's shown" {
  with_two_plants(cast => {
    // With a millimole of phosphate, the second of these is exactly 2.8. All are shown as 2.800.
    [over, on, under] = [64_373, 64_372, 64_371].map(sodium_ug_l => {
      enter(cast.ann, Entry { sodium_ug_l, phosphate_ug_l: 94_971 })
    }) else panic("there are three")

    for (filter, wanted) in [
      (`ratio_level = "high"`, [over][..]),
      ("ratio > ratio_max", [over][..]),
      ("ratio > 2.8", [over][..]),
      ("ratio >= 2.8", [on, over][..]),
      ("ratio > 2.7{"9".repeat(60)}", [on, over][..]),
      ("ratio < 2.8", [under][..]),
      ("ratio <= ratio_max", [under, on][..]),
      ("ratio < 2.8{"0".repeat(60)}1", [under, on][..]),
    ] {
      path = "/samples?sort=ratio&filter={filter.percent_encode()}"
      expect ids_on_all_pages(cast.ann, path) == wanted
    }
  })
}

// ## Against a model

// These include ties between very different amounts, the lowest and highest ratios, and two that
// are as close as ratios can be.
const odd_amounts: [(Int, Int); 12] = [
  (0, 0),
  (3_000, 0),
  (0, 1),
  (0, 1_000_000_000),
  (1, 1_000_000_000),
  (1, 3_000),
  (333_333, 999_999_000),
  (64_372, 94_971),
  (643_720_000, 949_710_000),
  (999_999_998, 999_999_999),
  (999_999_999, 1_000_000_000),
  (1_000_000_000, 1),
]

data Modeled { id: Int, boiler: Text, sodium: Int, phosphate: Int }

fn sign(difference: i128) -> Int { Int(difference > 0) - Int(difference < 0) }

// Negative if `first` comes before `second` by this field of a sort order.
fn order_by(field: Str, first: Modeled, second: Modeled) -> Int {
  direction = if field.starts_with("-") { -1 } else { 1 }
  match field.trim_prefix("-") {
    "id" => direction * sign(first.id - second.id)
    "boiler" => direction * (Int(first.boiler > second.boiler) - Int(first.boiler < second.boiler))
    "ratio" if first.phosphate == 0 or second.phosphate == 0 =>
      Int(first.phosphate == 0) - Int(second.phosphate == 0)
    else => direction * sign(first.sodium * second.phosphate - second.sodium * first.phosphate)
  }
}

fn comes_before(sort: Str, first: Modeled, second: Modeled) -> Bool {
  var fields = sort.split(',').list()
  fields.push(if fields[fields.size - 1].starts_with("-") { "-id" } else { "id" })
  fields.map(field => order_by(field, first, second)).first_where(it => it != 0) == some(-1)
}

// In units of the 22nd place. The last two are on either side of 999,999,999 to 1,000,000,000.
const limits: [i128; 5] = [
  0,
  28_000_000_000_000_000_000_000,
  41_309_699_869_508,
  41_309_699_828_198_782_079_164,
  41_309_699_828_198_782_079_165,
]

type Inequality = Operator where it is :less | :at_most | :greater | :at_least
type LimitAt = Int where 0 <= it < 5
data Condition { operator: Inequality, at: LimitAt, is_reversed: Bool, is_negated: Bool }

fn Condition.filter(self) -> Text {
  limit = "{limits[@at]}e-22"
  (left, right) = if @is_reversed { (limit[..], "ratio"[..]) } else { ("ratio"[..], limit[..]) }
  "{if @is_negated { "not" } else { "" }} ({left} {@operator.text} {right})"
}

fn Condition.matches(self, sample: Modeled) -> Bool {
  one: i128 = 10_000_000_000_000_000_000_000
  side = sign(one * sample.sodium * 94_971 - limits[@at] * sample.phosphate * 22_990)
  is_true = sample.phosphate > 0 and @operator.sides.has(if @is_reversed { -side } else { side })
  is_true != @is_negated
}

const sorts: [Str; 8] = [
  "ratio", "-ratio", "ratio,-boiler", "-ratio,boiler", "boiler,-ratio", "-boiler,ratio",
  "boiler,ratio,-id", "-ratio,ratio",
]

type Conditions = List<Condition> where it.size <= 2
type PageSize = Int where 1 <= it <= 5

test "paging through a search by ratio gives each match once, in order, as many as its count" (
  conditions: Conditions,
  limit: PageSize,
) {
  set_time_limit(120s)
  with_two_plants(cast => {
    var samples = List<Modeled>()
    for boiler in ["B2", "B1"] {
      for (sodium, phosphate) in odd_amounts {
        id = enter(cast.ann, Entry { boiler, sodium_ug_l: sodium, phosphate_ug_l: phosphate })
        samples.push(Modeled { id, boiler, sodium, phosphate })
      }
    }

    _ = enter(cast.sam)
    samples.retain(sample => conditions.all(each => each.matches(sample)))
    query = "filter={conditions.map(each => each.filter()).join(" and ").percent_encode()}"
    expect cast.ann.get("/samples/count?{query}").int_at("count") == samples.size
    for sort in sorts {
      samples.sort_with((first, second) => comes_before(sort, first, second))
      expect ids_on_all_pages(cast.ann, "/samples?{query}&sort={sort}", limit)
        == samples.map(each => each.id)
    }
  })
}
