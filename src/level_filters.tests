import server/scenarios { Reply }
import ./scenes {
  Entry, Settings, count_of, enter, expect_refused, get_count, north_chemist, post_sample,
  post_search, put_inside, save_old_search, with_one_high_sample, with_server,
}

with scenarios

fn expect_level_refused(reply: Reply, field: Str) {
  values = if field == "ph_level" {
    `"low", "within" or "high"`
  } else {
    `"low", "within", "high" or "undefined"`
  }

  expect_refused(reply, field, values)
}

test "a filter with a level that doesn't exist, or that puts levels in order, isn't run or saved" {
  with_one_high_sample(ann => {
    for (field, filter) in [
      ("ratio_level", `ratio_level = "HIGH"`),
      ("ph_level", `ph_level in ("low", "hi")`),
      ("ph_level", `ph_level = "undefined"`),
      ("ratio_level", `ratio_level > "low"`),
      ("ratio_level", `ratio_level contains "hi"`),
      ("ratio_level", `out_of_band or not (ratio_level != "Within")`),
    ] {
      for path in ["/samples", "/samples/count"] {
        expect_level_refused(ann.get("{path}?filter={filter.percent_encode()}"), field)
      }

      expect_level_refused(post_search(ann, "Bad", filter), field)
    }

    expect ann.get("/searches").int_at("items.size") == 0
  })
}

test "real levels are matched and sorted by, and an unknown plant or boiler matches nothing" {
  with_one_high_sample(ann => {
    for (filter, total) in [
      (`ratio_level = "high"`, 1),
      (`ratio_level != "high"`, 2),
      (`ratio_level in ("low", "undefined")`, 0),
      (`boiler = "HIGH"`, 0),
      (`plant = "nowhere"`, 0),
    ] {
      expect count_of(ann, filter) == total
    }

    expect ann.get("/samples?sort=ratio_level").text_at("items.0.ratio_level") == "high"
  })
}

test "levels are sorted alphabetically" {
  with_server(() => {
    ann = north_chemist()
    for (sodium, phosphate) in [(3_100, 5_000), (3_100, 0), (2_500, 5_000), (3_600, 5_000)] {
      _ = enter(ann, Entry { sodium_ug_l: sodium, phosphate_ug_l: phosphate })
    }

    page = ann.get("/samples?sort=ratio_level")
    expect List.filled_by(4, i => page.text_at("items.{i}.ratio_level"))
      == ["high", "low", "undefined", "within"]
  })
}

test "a search that was saved with a bad level is refused when it's run, and can be deleted" {
  with_one_high_sample(ann => {
    path = save_old_search(ann, `ratio_level = "HIGH"`)
    for end in ["count", "samples"] { expect_level_refused(ann.get("{path}/{end}"), "ratio_level") }
    expect ann.delete(path).status() == 204
  })
}

const operands: [Str; 12] = [
  `"low"`,
  `"within"`,
  `"high"`,
  `"undefined"`,
  `"Low"`,
  `"high "`,
  `""`,
  "high",
  "1",
  "true",
  "boiler",
  "ph_level",
]

// Each comparison of the field, with the levels that it matches, or none if it's not allowed.
fn comparisons_of(field: Str, levels: [Str]) -> List<(Text, List<Text>?)> {
  var found: List<(Text, List<Text>?)> = [
    (copy field, none),
    ("{field} = null", none),
    ("{field} != null", none),
    ("{field}.any()", none),
  ]
  for operand in operands {
    level = levels.first_where(each => operand == "\"{each}\"")
    same: List<Text>? = level.map(it => [copy it])
    others: List<Text>? = level.map(it => levels.filter(each => each != it).map(each => copy each))
    found.append([("{field} = {operand}", same), ("{field} != {operand}", others)])
    if operand != "ph_level" { found.push(("{operand} = {field}", same)) }
    if operand.starts_with(`"`) {
      found.push(("{field} in ({operand})", same))
      found.push(("{field} not in ({operand})", others))
      found.push(("{field} in (\"low\", {operand})", same.map(it => it + ["low"])))
    }

    for sign in ["<", "<=", ">", ">=", "contains", "starts_with", "like", "not like"] {
      found.push(("{field} {sign} {operand}", none))
    }
  }

  found
}

test "wherever a level is compared, the answer is right or it's refused" (settings: Settings) {
  set_time_limit(120s)
  with_server(() => {
    ann = north_chemist()
    entered = [
      Entry { sodium_ug_l: 1_000, ph: 10.5 },
      Entry {},
      Entry { sodium_ug_l: 3_600 },
      Entry { phosphate_ug_l: 0, ph: 8.5 },
    ].map(entry => post_sample(ann, entry))

    levels: [Str; 4] = ["low", "within", "high", "undefined"]
    for (field, count) in [("ratio_level", 4), ("ph_level", 3)] {
      for (comparison, matched) in comparisons_of(field, levels[..count]) {
        filter = put_inside(comparison, settings)
        reply = get_count(ann, filter)
        if matched is some(wanted) {
          expect reply.int_at("count") == entered.count(sample => wanted.has(sample.text_at(field)))
        } else {
          expect_level_refused(reply, field)
        }
      }
    }
  })
}
