import json
import server/scenarios { Reply }
import ./scenes {
  Entry, Operator, Settings, add_corporate, count_of, enter, expect_refused, get_count,
  north_chemist, post_sample, post_search, post_trial, put_inside, save_old_search,
  with_five_mornings, with_one_high_sample, with_server, with_two_plants,
}

with scenarios

test "of several mistakes, the 400 is for `ratio`, or else the first level, or else `date`" {
  with_server(() => {
    cy = add_corporate("cy")
    for (filter, field) in [
      (`date < taken_at and ph_level = "hi" and ratio = 2`, "ratio"),
      (`date < taken_at and ph_level = "hi"`, "ph_level"),
      ("colour = 1 and date < taken_at", "date"),
      (`ph_level = "hi" or ratio_level = "hi"`, "ph_level"),
      (`ratio_level = "hi" or ph_level = "hi"`, "ratio_level"),
      ("ph_level = ratio_level", "ph_level"),
      ("ratio_level = ph_level", "ratio_level"),
    ] {
      // A sort order that can't be read comes after all of those.
      for sort in ["", "id;drop"] {
        expect_refused(cy.get("/samples?sort={sort}&filter={filter.percent_encode()}"), field)
      }
    }
  })
}

// ## The ratio

fn expect_ratio_refused(reply: Reply) {
  expect_refused(reply, "ratio", "<, <=, > or >=, with a number or a numeric field")
}

test "any other use of the ratio is refused in a list, a count or a trial, and isn't saved" {
  with_two_plants(cast => {
    for filter in [
      "ratio = 2.5",
      "ratio != 2.5",
      "ratio in (2.5)",
      `ratio > "high"`,
      "ratio not in ()",
      "2.5 = ratio",
      "ratio_max != ratio",
      "ratio",
      "ratio = null",
      "ratio != null",
      "ratio contains 2",
      `ratio like "2.%"`,
      "boiler starts_with ratio",
      "ratio < true",
      "2026-03-10 <= ratio",
      "ratio > colour",
      "ratio > ratio_level",
      "ratio > plant.ph",
      "ratio > ^ph",
      "^ratio > 2",
      "ratio.any()",
      "ratio > 2 and (true or not (ph > 0 and ratio = 3))",
    ] {
      for path in ["/samples", "/samples/count"] {
        expect_ratio_refused(cast.ann.get("{path}?filter={filter.percent_encode()}"))
      }

      expect_ratio_refused(post_trial(cast.ann, filter: filter))
      expect_ratio_refused(post_search(cast.ann, "Bad", filter))
    }

    expect cast.ann.get("/searches").int_at("items.size") == 0
  })
}

// This finds the fields by itself, including any that's added later.
test "the ratio can be compared with just those fields that a sample shows as numbers" {
  with_two_plants(cast => {
    shown = json.parse(post_sample(cast.ann).body)
    ratio = shown.at("ratio").float()
    for member in shown.root().entries() {
      for filter in ["ratio < {member.name}", "{member.name} > ratio"] {
        reply = get_count(cast.ann, filter)
        if member.value.as_float() is some(number) {
          expect reply.int_at("count") == Int(ratio < number)
        } else {
          expect_ratio_refused(reply)
        }
      }
    }
  })
}

// ## Levels

fn expect_level_refused(reply: Reply, field: Str) {
  values = if field == "ph_level" {
    `"low", "within" or "high"`
  } else {
    `"low", "within", "high" or "undefined"`
  }

  expect_refused(reply, field, values)
}

test "a filter with a level that doesn't exist, or that puts levels in order, isn't run or saved" {
  with_one_high_sample(ann => {
    for (field, filter) in [
      ("ratio_level", `ratio_level = "HIGH"`),
      ("ph_level", `ph_level in ("low", "hi")`),
      ("ph_level", `ph_level = "undefined"`),
      ("ratio_level", `ratio_level > "low"`),
      ("ratio_level", `ratio_level contains "hi"`),
      ("ratio_level", `out_of_band or not (ratio_level != "Within")`),
    ] {
      for path in ["/samples", "/samples/count"] {
        expect_level_refused(ann.get("{path}?filter={filter.percent_encode()}"), field)
      }

      expect_level_refused(post_search(ann, "Bad", filter), field)
    }

    expect ann.get("/searches").int_at("items.size") == 0
  })
}

test "real levels are matched and sorted by, and an unknown plant or boiler matches nothing" {
  with_one_high_sample(ann => {
    for (filter, total) in [
      (`ratio_level = "high"`, 1),
      (`ratio_level != "high"`, 2),
      (`ratio_level in ("low", "undefined")`, 0),
      (`boiler = "HIGH"`, 0),
      (`plant = "nowhere"`, 0),
    ] {
      expect count_of(ann, filter) == total
    }

    expect ann.get("/samples?sort=ratio_level").text_at("items.0.ratio_level") == "high"
  })
}

test "levels are sorted alphabetically" {
  with_server(() => {
    ann = north_chemist()
    for (sodium, phosphate) in [(3_100, 5_000), (3_100, 0), (2_500, 5_000), (3_600, 5_000)] {
      _ = enter(ann, Entry { sodium_ug_l: sodium, phosphate_ug_l: phosphate })
    }

    page = ann.get("/samples?sort=ratio_level")
    expect List.filled_by(4, i => page.text_at("items.{i}.ratio_level"))
      == ["high", "low", "undefined", "within"]
  })
}

test "a search that was saved with a bad level is refused when it's run, and can be deleted" {
  with_one_high_sample(ann => {
    path = save_old_search(ann, `ratio_level = "HIGH"`)
    for end in ["count", "samples"] { expect_level_refused(ann.get("{path}/{end}"), "ratio_level") }
    expect ann.delete(path).status() == 204
  })
}

const operands: [Str; 12] = [
  `"low"`,
  `"within"`,
  `"high"`,
  `"undefined"`,
  `"Low"`,
  `"high "`,
  `""`,
  "high",
  "1",
  "true",
  "boiler",
  "ph_level",
]

// Each comparison of the field, with the levels that it matches, or none if it's not allowed.
fn comparisons_of(field: Str, levels: [Str]) -> List<(Text, List<Text>?)> {
  var found: List<(Text, List<Text>?)> = [
    (copy field, none),
    ("{field} = null", none),
    ("{field} != null", none),
    ("{field}.any()", none),
  ]
  for operand in operands {
    level = levels.first_where(each => operand == "\"{each}\"")
    same: List<Text>? = level.map(it => [copy it])
    others: List<Text>? = level.map(it => levels.filter(each => each != it).map(each => copy each))
    found.append([("{field} = {operand}", same), ("{field} != {operand}", others)])
    if operand != "ph_level" { found.push(("{operand} = {field}", same)) }
    if operand.starts_with(`"`) {
      found.push(("{field} in ({operand})", same))
      found.push(("{field} not in ({operand})", others))
      found.push(("{field} in (\"low\", {operand})", same.map(it => it + ["low"])))
    }

    for sign in ["<", "<=", ">", ">=", "contains", "starts_with", "like", "not like"] {
      found.push(("{field} {sign} {operand}", none))
    }
  }

  found
}

test "wherever a level is compared, the answer is right or it's refused" (settings: Settings) {
  set_time_limit(120s)
  with_server(() => {
    ann = north_chemist()
    entered = [
      Entry { sodium_ug_l: 1_000, ph: 10.5 },
      Entry {},
      Entry { sodium_ug_l: 3_600 },
      Entry { phosphate_ug_l: 0, ph: 8.5 },
    ].map(entry => post_sample(ann, entry))

    levels: [Str; 4] = ["low", "within", "high", "undefined"]
    for (field, count) in [("ratio_level", 4), ("ph_level", 3)] {
      for (comparison, matched) in comparisons_of(field, levels[..count]) {
        filter = put_inside(comparison, settings)
        reply = get_count(ann, filter)
        if matched is some(wanted) {
          expect reply.int_at("count") == entered.count(sample => wanted.has(sample.text_at(field)))
        } else {
          expect_level_refused(reply, field)
        }
      }
    }
  })
}

// ## Dates

fn expect_date_refused(reply: Reply) {
  expect_refused(reply, "date", "a plain date, or use taken_at instead")
}

test "comparing `date` with a time is refused in a list, a count or a trial, and isn't saved" {
  with_five_mornings(ann => {
    for filter in [
      "date >= 2026-03-01T00:00:00-06:00",
      "2026-03-01T00:00:00Z <= date",
      "date in (2026-03-02, 2026-03-01T00:00:00-06:00)",
      "out_of_band or not (date < taken_at)",
    ] {
      expect_date_refused(get_count(ann, filter))
      expect_date_refused(ann.get("/samples?filter={filter.percent_encode()}"))
      expect_date_refused(post_trial(ann, filter: filter))
      expect_date_refused(post_search(ann, "Bad", filter))
    }

    expect ann.get("/searches").int_at("items.size") == 0
    expect count_of(ann, "date >= 2026-03-01") == 5
    expect count_of(ann, "taken_at >= 2026-03-01T00:00:00-06:00") == 5
    expect count_of(ann, "taken_at >= 2026-03-02") == 4
  })
}

test "a search that was saved with such a filter is refused when it's run, and can be deleted" {
  with_five_mornings(ann => {
    path = save_old_search(ann, "date >= 2026-03-01T00:00:00-06:00")
    for end in ["count", "samples"] { expect_date_refused(ann.get("{path}/{end}")) }
    expect ann.delete(path).status() == 204
  })
}

// `hour` counts from the start of 1 March in UTC, and a field's is that of the first sample.
table Term     | text: Str                   | hour: Int | is_field: Bool | is_time: Bool {
  date         | "date"                      | 0         | true           | false
  quoted_date  | "`date`"                    | 0         | true           | false
  taken_at     | "taken_at"                  | 14        | true           | true
  plain_date   | "2026-03-02"                | 24        | false          | false
  utc_midnight | "2026-03-02T00:00:00Z"      | 24        | false          | true
  own_midnight | "2026-03-02T00:00:00-06:00" | 30        | false          | true
}

fn Term.on_day(self, day: Int) -> Int { @hour + 24 * day * Int(@is_field) }

test "wherever dates and times are compared, the answer is right or it's refused" (
  operator: Operator,
  settings: Settings,
) {
  set_time_limit(120s)
  with_five_mornings(ann => {
    for (left, right) in Term.all.flat_map(left => Term.all.map(right => (left, right))) {
      has_date = [left, right].any(term => term is :date | :quoted_date)
      takes_list = operator is :one_of | :none_of
      if takes_list and right.is_field { continue }
      rest = if takes_list { "(1999-01-01, {right.text})" } else { copy right.text }
      reply = get_count(ann, put_inside("{left.text} {operator.text} {rest}", settings))
      if has_date and (left.is_time or right.is_time) {
        expect_date_refused(reply)
      } else {
        signs = List.filled_by(5, day => (left.on_day(day) - right.on_day(day)).sign())
        expect reply.int_at("count") == signs.count(sign => operator.sides.has(sign))
      }
    }
  })
}
