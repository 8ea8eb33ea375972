import server/scenarios { Reply, anonymous }
import server/test_db
import ./chemistry { bracket }
import ./scenes {
  Cast, add_corporate, admin, enter, ids_on_all_pages, post_sample, post_table, sample_h, table_a,
  table_b, table_body, with_server, with_two_plants,
}

with scenarios

test "anyone who is signed in can read the bands" {
  with_server(() => {
    expect anonymous().get("/bands").status() == 401
    expect add_corporate("cy").get("/bands").json_at("1")
      == `{"from_kpa":6000,"band":{"ratio_min":2.30,"ratio_max":2.90,"ph_min":9.10,"ph_max":10.20}}`
  })
}

const february: Str = "2026-02-01T00:00:00Z"
const march: Str = "2026-03-01T00:00:00Z"
const april: Str = "2026-04-01T00:00:00Z"

fn stored_count() -> Size { test_db.rows("select id from band_table").size }

test "a table comes back as it was set, with who set it and when" {
  with_two_plants(cast => {
    set = post_table(cast.cy, "2026-03-01T01:00:00+01:00")
    expect set.status() == 201 and set.text_at("set_at").starts_with("2027-03-01T09:0")
    expect set.body
      == `{"id":1,"effective_from":"2026-03-01T00:00:00.000Z","reason":"New limits","brackets":`
        + "{json.encode(table_a)},\"set_by\":4,\"set_at\":{set.json_at("set_at")}}"
    expect cast.ann.get("/plants/north/bands").json_at("items") == "[{set.body}]"
    expect post_table(admin(), april).int_at("set_by") == 1
  })
}

test "tables are set in any order and listed by their starts, which can't be shared" {
  with_two_plants(cast => {
    starts = [march, "9999-12-31T23:59:59.999999Z", "1900-01-01T00:00:00Z", april, february]
    ids = starts.map(start => post_table(cast.cy, start).int_at("id"))
    expect ids_on_all_pages(cast.ann, "/plants/north/bands?") == [2, 4, 0, 3, 1].map(at => ids[at])

    again = post_table(cast.cy, "2026-02-01T01:00:00+01:00", table_b)
    expect again.status() == 409 and again.text_at("code") == "start_taken"
    expect post_table(cast.cy, february, plant: "south").status() == 201
  })
}

test "a bad table is refused, with where and why, and nothing is stored" {
  with_two_plants(cast => {
    good = table_body(march)
    for (right, wrong, field, why) in [
      (`"from_kpa":0`, `"from_kpa":100`, "brackets[0].from_kpa", "must be 0"),
      (`3.00,"ph_min":9.80`, `3.01,"ph_min":9.80`, "brackets[0].band.ratio_max", "at most 3.00"),
      (`"ph_min":9.80`, `"ph_min":7.00`, "brackets[0].band.ph_min", "above 7.00"),
      (`"ph_max":10.60`, `"ph_max":14.01`, "brackets[0].band.ph_max", "at most 14.00"),
      (`"ratio_min":2.60`, `"ratio_min":0`, "brackets[0].band.ratio_min", "above 0"),
      (`"from_kpa":11000`, `"from_kpa":0`, "brackets[1].from_kpa", "must be higher"),
      (`"from_kpa":11000`, `"from_kpa":100001`, "brackets[1].from_kpa", "100000"),
      (`"ph_min":9.20`, `"ph_min":9.205`, "brackets[1].band.ph_min", "at most 2 digits"),
      (`"ph_min":9.20`, `"ph_min":9.80`, "brackets[1].band.ph_min", "below ph_max"),
      (`"ph_max":9.80`, `"ph_max":10.01`, "brackets[1].band", "ph_max is wider"),
      (`"ratio_min":2.70`, `"ratio_min":2.59`, "brackets[1].band", "ratio_max is wider"),
      (`"ratio_min":2.70`, `"ratio_min":3.00`, "brackets[1].band.ratio_min", "below ratio_max"),
      ("New limits", " ", "reason", "one line"),
      (march, "1899-12-31T23:59:59Z", "effective_from", "before 1900"),
      (march, "2026-03-01T00:00:00", "effective_from", "a date and time"),
      (march, "9999-12-31T23:59:59-01:00", "effective_from", "after 9999"),
    ] {
      refused = cast.cy.post("/plants/north/bands", good.replace(right, wrong))
      expect refused.status() == 400 and refused.text_at("field") == field
      expect refused.text_at("error").contains(why)
    }

    many = List.filled_by(21, at => bracket(5_000 * at, 0.01, 3.00, 7.01, 14.00))
    for count in [0, 21] {
      refused = post_table(cast.cy, march, many[..count])
      expect refused.status() == 400 and refused.text_at("field") == "brackets"
    }

    expect stored_count() == 0
    as_wide = good.replace(`"ph_max":9.80`, `"ph_max":10.00`)
    expect cast.cy.post("/plants/north/bands", as_wide).status() == 201
    expect post_table(cast.cy, april, many[..20]).status() == 201
  })
}

fn expect_in_the_way(reply: Reply, taken_at: Str) {
  expect reply.status() == 409 and reply.text_at("code") == "samples_in_the_way"
  expect reply.text_at("taken_at") == taken_at and reply.text_at("error").contains(taken_at)
}

test "a table can't be put in force for a stored sample" {
  with_two_plants(cast => {
    (ann, entry) = (cast.ann.with_header("idempotency-key", "k"), sample_h("2026-03-10T08:00:00Z"))
    stored = post_sample(ann, entry)
    _ = enter(cast.sam, sample_h(april))
    for start in [march, "2026-03-10T08:00:00Z"] {
      expect_in_the_way(post_table(cast.cy, start), "2026-03-10T08:00:00.000Z")
    }

    expect post_table(cast.cy, "2026-03-10T08:00:01Z").status() == 201
    expect_in_the_way(post_table(cast.cy, february, table_b), "2026-03-10T08:00:00.000Z")
    expect stored.text_at("ratio_level") == "high"
    expect ann.get("/samples/{stored.int_at("id")}").body == stored.body
    expect post_sample(ann, entry).body == stored.body and stored_count() == 1
  })
}

test "the refusal gives the latest sample before the next table, to the microsecond" {
  with_two_plants(cast => {
    expect post_table(cast.cy, april).status() == 201
    for taken_at in [april, "2026-03-31T23:59:59.999999Z", march] {
      _ = enter(cast.ann, sample_h(taken_at))
    }

    expect_in_the_way(post_table(cast.cy, february), "2026-03-31T23:59:59.999999Z")
  })
}

test "a chemist can't set a table, or list another plant's" {
  with_two_plants(cast => {
    Cast { ann, sam, cy } = cast
    expect post_table(cy, march).status() == 201
    for plant in ["north", "south", "nowhere"] {
      expect post_table(ann, april, plant: plant).status() == 403
    }

    (norths, nowheres) = (sam.get("/plants/north/bands"), sam.get("/plants/nowhere/bands"))
    expect norths.status() == 404 and nowheres.status() == 404 and norths.body == nowheres.body
    expect sam.get("/plants/south/bands").int_at("items.size") == 0
    expect cy.get("/plants/nowhere/bands").status() == 404
    expect post_table(cy, march, plant: "nowhere").status() == 404 and stored_count() == 1
  })
}
