import tasks
import server/scenarios {
  Reply, TestClient, anonymous, checkpoint, kill, last_as_reply, move_clock, set_peer, start, wait,
}
import server/test_db
import ./chemistry { Bracket, Hundredths, bracket, stand_ins }
import ./scenes {
  Cast, Entry, add_corporate, admin, count_of, enter, ids_on_all_pages, post_sample, post_table,
  sample_h, sample_w, table_a, table_b, table_body, with_server, with_two_plants,
}

with scenarios

test "anyone who is signed in can read the bands" {
  with_server(() => {
    expect anonymous().get("/bands").status() == 401
    expect add_corporate("cy").get("/bands").json_at("1")
      == `{"from_kpa":6000,"band":{"ratio_min":2.30,"ratio_max":2.90,"ph_min":9.10,"ph_max":10.20}}`
  })
}

const february: Str = "2026-02-01T00:00:00Z"
const march: Str = "2026-03-01T00:00:00Z"
const april: Str = "2026-04-01T00:00:00Z"

fn stored_count() -> Size { test_db.rows("select id from band_table").size }

test "a table comes back as it was set, with who set it and when" {
  with_two_plants(cast => {
    set = post_table(cast.cy, "2026-03-01T01:00:00+01:00")
    expect set.status() == 201 and set.text_at("set_at").starts_with("2027-03-01T09:0")
    expect set.body
      == `{"id":1,"effective_from":"2026-03-01T00:00:00.000Z","reason":"New limits","brackets":`
        + "{json.encode(table_a)},\"set_by\":4,\"set_at\":{set.json_at("set_at")}}"
    expect cast.ann.get("/plants/north/bands").json_at("items") == "[{set.body}]"
    expect post_table(admin(), april).int_at("set_by") == 1
  })
}

test "tables are set in any order and listed by their starts, which can't be shared" {
  with_two_plants(cast => {
    starts = [march, "9999-12-31T23:59:59.999999Z", "1900-01-01T00:00:00Z", april, february]
    ids = starts.map(from => post_table(cast.cy, from).int_at("id"))
    expect ids_on_all_pages(cast.ann, "/plants/north/bands?") == [2, 4, 0, 3, 1].map(at => ids[at])

    again = post_table(cast.cy, "2026-02-01T01:00:00+01:00", table_b)
    expect again.status() == 409 and again.text_at("code") == "start_taken"
    expect post_table(cast.cy, february, plant: "south").status() == 201
  })
}

test "a bad table is refused, with where and why, and nothing is stored" {
  with_two_plants(cast => {
    good = table_body(march)
    for (right, wrong, field, why) in [
      (`"from_kpa":0`, `"from_kpa":100`, "brackets[0].from_kpa", "must be 0"),
      (`3.00,"ph_min":9.80`, `3.01,"ph_min":9.80`, "brackets[0].band.ratio_max", "at most 3.00"),
      (`"ph_min":9.80`, `"ph_min":7.00`, "brackets[0].band.ph_min", "above 7.00"),
      (`"ph_max":10.60`, `"ph_max":14.01`, "brackets[0].band.ph_max", "at most 14.00"),
      (`"ratio_min":2.60`, `"ratio_min":0`, "brackets[0].band.ratio_min", "above 0"),
      (`"from_kpa":11000`, `"from_kpa":0`, "brackets[1].from_kpa", "must be higher"),
      (`"from_kpa":11000`, `"from_kpa":100001`, "brackets[1].from_kpa", "100000"),
      (`"ph_min":9.20`, `"ph_min":9.205`, "brackets[1].band.ph_min", "at most 2 digits"),
      (`"ph_min":9.20`, `"ph_min":9.80`, "brackets[1].band.ph_min", "below ph_max"),
      (`"ph_max":9.80`, `"ph_max":10.01`, "brackets[1].band", "ph_max is wider"),
      (`"ratio_min":2.70`, `"ratio_min":2.59`, "brackets[1].band", "ratio_max is wider"),
      (`"ratio_min":2.70`, `"ratio_min":3.00`, "brackets[1].band.ratio_min", "below ratio_max"),
      ("New limits", " ", "reason", "one line"),
      (march, "1899-12-31T23:59:59Z", "effective_from", "before 1900"),
      (march, "2026-03-01T00:00:00", "effective_from", "a date and time"),
      (march, "9999-12-31T23:59:59-01:00", "effective_from", "after 9999"),
    ] {
      refused = cast.cy.post("/plants/north/bands", good.replace(right, wrong))
      expect refused.status() == 400 and refused.text_at("field") == field
      expect refused.text_at("error").contains(why)
    }

    many = List.filled_by(21, at => bracket(5_000 * at, 0.01, 3.00, 7.01, 14.00))
    for count in [0, 21] {
      refused = post_table(cast.cy, march, many[..count])
      expect refused.status() == 400 and refused.text_at("field") == "brackets"
    }

    expect stored_count() == 0
    as_wide = good.replace(`"ph_max":9.80`, `"ph_max":10.00`)
    expect cast.cy.post("/plants/north/bands", as_wide).status() == 201
    expect post_table(cast.cy, april, many[..20]).status() == 201
  })
}

// A sample's `ratio_level` and `band_table`.
fn judged(sample: Reply) -> (Text, Int) {
  (sample.text_at("ratio_level"), sample.int_at("band_table"))
}

test "a sample is judged and mailed by the table in force at its plant when it was taken" {
  with_two_plants(cast => {
    Cast { ann, sam, cy } = cast
    a = post_table(cy, march).int_at("id")
    expect judged(post_sample(ann, sample_h("2026-02-28T23:59:59Z"))) == ("high", 0)
    (h, w) = (post_sample(ann, sample_h(march)), post_sample(ann, sample_w(march)))
    expect judged(h) == ("within", a) and h.json_at("out_of_band") == "false"
    expect judged(w) == ("low", a)
    expect judged(post_sample(sam, sample_h(march))) == ("high", 0)
    expect count_of(ann, "band_table = 0") == 1 and count_of(cy, "band_table = 0") == 2
    expect ids_on_all_pages(ann, "/samples?sort=-band_table")[..2]
      == [w, h].map(it => it.int_at("id"))

    since = checkpoint()
    move_clock(24h)
    wait(5s)
    mail = last_as_reply(since.outgoing_calls("MAIL ann@example.com")).body
    expect mail.contains(
      "Sample {w.int_at("id")}, boiler B1, 2026-03-01 00:00, 12000 kPa: "
        + "ratio 2.561 is LOW (2.70 to 3.00)"
    )

    expect not mail.contains("Sample {h.int_at("id")}")
  })
}

test "a table's boundaries and limits are exact" {
  with_two_plants(cast => {
    expect post_table(cast.cy, march).status() == 201
    h = sample_h("2026-03-02T00:00:00Z")
    for (entry, ratio, levels) in [
      (Entry { ..h, pressure_kpa: 11_000 }, "2.974", ("within", "within")),
      (Entry { ..h, pressure_kpa: 10_999 }, "2.974", ("within", "low")),
      (Entry { ..h, sodium_ug_l: 68_970, phosphate_ug_l: 94_971 }, "3.000", ("within", "within")),
      (Entry { ..h, sodium_ug_l: 68_971, phosphate_ug_l: 94_971 }, "3.000", ("high", "within")),
    ] {
      sample = post_sample(cast.ann, entry)
      expect sample.json_at("ratio") == ratio
      expect sample.text_at("ratio_level") == levels.0 and sample.text_at("ph_level") == levels.1
      expect sample.json_at("out_of_band") == "{levels != ("within", "within")}"
    }
  })
}

test "a plant can load its old limits and then its old records, across a restart" {
  with_two_plants(cast => {
    Cast { ann, cy, .. } = cast
    a = post_table(cy, march)
    _ = enter(ann, sample_h("2026-03-10T00:00:00Z"))
    b = post_table(cy, february, table_b)
    expect b.status() == 201
    expect post_table(cy, "2026-02-01T01:00:00+01:00", table_b).status() == 409

    kill()
    start([])
    old_record = post_sample(ann, sample_h("2026-02-15T00:00:00Z"))
    expect judged(old_record) == ("high", b.int_at("id"))
    expect old_record.json_at("ratio_max") == "2.60"
    expect ann.get("/plants/north/bands").json_at("items") == "[{b.body},{a.body}]"
    expect a.int_at("set_by") == 4 and b.int_at("set_by") == 4
  })
}

fn expect_in_the_way(reply: Reply, taken_at: Str) {
  expect reply.status() == 409 and reply.text_at("code") == "samples_in_the_way"
  expect reply.text_at("taken_at") == taken_at and reply.text_at("error").contains(taken_at)
}

test "a table can't be put in force for a stored sample" {
  with_two_plants(cast => {
    (ann, entry) = (cast.ann.with_header("idempotency-key", "k"), sample_h("2026-03-10T08:00:00Z"))
    stored = post_sample(ann, entry)
    _ = enter(cast.sam, sample_h(april))
    for from in [march, "2026-03-10T08:00:00Z"] {
      expect_in_the_way(post_table(cast.cy, from), "2026-03-10T08:00:00.000Z")
    }

    expect post_table(cast.cy, "2026-03-10T08:00:01Z").status() == 201
    expect_in_the_way(post_table(cast.cy, february, table_b), "2026-03-10T08:00:00.000Z")
    expect judged(stored) == ("high", 0)
    expect ann.get("/samples/{stored.int_at("id")}").body == stored.body
    expect post_sample(ann, entry).body == stored.body and stored_count() == 1
  })
}

test "the refusal gives the latest sample before the next table, to the microsecond" {
  with_two_plants(cast => {
    expect post_table(cast.cy, april).status() == 201
    for taken_at in [april, "2026-03-31T23:59:59.999999Z", march] {
      _ = enter(cast.ann, sample_h(taken_at))
    }

    expect_in_the_way(post_table(cast.cy, february), "2026-03-31T23:59:59.999999Z")
  })
}

test "a table can be removed until it has judged a sample" {
  with_two_plants(cast => {
    Cast { ann, cy, .. } = cast
    (a, b) = (post_table(cy, march).int_at("id"), post_table(cy, april, table_b).int_at("id"))
    _ = enter(ann, sample_h("2026-03-10T00:00:00Z"))
    in_use = cy.delete("/plants/north/bands/{a}")
    expect in_use.status() == 409 and in_use.text_at("code") == "table_in_use"
    expect cy.delete("/plants/north/bands/{b}").status() == 204
    expect cy.delete("/plants/north/bands/{b}").status() == 404
    expect judged(post_sample(ann, sample_h("2026-04-10T00:00:00Z"))) == ("within", a)
  })
}

test "a chemist can't set or remove a table, or list another plant's" {
  with_two_plants(cast => {
    Cast { ann, sam, cy } = cast
    a = post_table(cy, march).int_at("id")
    for plant in ["south", "nowhere"] {
      expect cy.delete("/plants/{plant}/bands/{a}").status() == 404
    }

    for plant in ["north", "south", "nowhere"] {
      expect ann.delete("/plants/{plant}/bands/{a}").status() == 403
      expect post_table(ann, april, plant: plant).status() == 403
    }

    (norths, nowheres) = (sam.get("/plants/north/bands"), sam.get("/plants/nowhere/bands"))
    expect norths.status() == 404 and nowheres.status() == 404 and norths.body == nowheres.body
    expect sam.get("/plants/south/bands").int_at("items.size") == 0
    expect cy.get("/plants/nowhere/bands").status() == 404
    expect post_table(cy, march, plant: "nowhere").status() == 404 and stored_count() == 1
  })
}

test "the brackets that are shown are those in force, at a chemist's own plant and now by default" {
  with_two_plants(cast => {
    Cast { ann, sam, cy } = cast
    expect post_table(cy, march).status() == 201
    expect post_table(cy, "2027-03-02T00:00:00Z", table_b).status() == 201
    (a, b, usual) = (json.encode(table_a), json.encode(table_b), json.encode(stand_ins))
    for (client, query, brackets) in [
      (ann, "", a),
      (ann, "?plant=north", a),
      (ann, "?at={february}", usual),
      (ann, "?at=2026-03-01T00:59:59.999999%2B01:00", usual),
      (ann, "?at={march}", a),
      (ann, "?at=0000-01-01T00:00:00%2B23:00", usual),
      (ann, "?at=9999-12-31T23:59:59-23:00", b),
      (sam, "", usual),
      (cy, "", usual),
      (cy, "?at={march}", usual),
      (cy, "?plant=north", a),
      (cy, "?plant=south", usual),
      (admin(), "?at=2028-01-01T00:00:00Z&plant=north", b),
    ] {
      expect client.get("/bands{query}").body == brackets
    }

    move_clock(24h)
    expect ann.get("/bands").body == b
  })
}

test "the brackets aren't shown for another plant, or with a parameter that's wrong" {
  with_two_plants(cast => {
    Cast { sam, cy, .. } = cast
    expect post_table(cy, march).status() == 201
    (norths, nowheres) = (sam.get("/bands?plant=north"), sam.get("/bands?plant=nowhere"))
    expect norths.status() == 404 and nowheres.status() == 404 and norths.body == nowheres.body
    expect cy.get("/bands?plant=nowhere").status() == 404
    for (query, field) in [
      ("plnat=north", "plnat"),
      ("limit=1", "limit"),
      ("at=2026-03-01", "at"),
    ] {
      refused = cy.get("/bands?{query}")
      expect refused.status() == 400 and refused.text_at("field") == field
    }
  })
}

// ## At the same time

// Each statement takes 10 ms, and the two calls start up to 100 ms apart, in either order. So the
// test runs once for each way that they can overlap.
fn overlapping(first: concurrent fn() -> Reply, second: concurrent fn() -> Reply) -> List<Reply> {
  delay = 10ms * each(0..=20)
  set_peer("sql", :slow(10ms))
  tasks.map_index(2, i => {
    wait(if i == 0 { 100ms } else { delay })
    if i == 0 { first() } else { second() }
  })
}

test "a table that's set as a sample is entered either judges it or is refused" {
  set_time_limit(120s)
  with_two_plants(cast => {
    Cast { ann, cy, .. } = cast
    replies = overlapping(() => post_table(cy, march), () => post_sample(ann, sample_h(april)))
    if replies[0].status() == 201 {
      expect judged(replies[1]) == ("within", replies[0].int_at("id")) and stored_count() == 1
    } else {
      expect_in_the_way(replies[0], "2026-04-01T00:00:00.000Z")
      expect judged(replies[1]) == ("high", 0) and stored_count() == 0
    }
  })
}

test "a table that's removed as a sample is entered either doesn't judge it or stays" {
  set_time_limit(120s)
  with_two_plants(cast => {
    Cast { ann, cy, .. } = cast
    a = post_table(cy, march).int_at("id")
    replies = overlapping(
      () => cy.delete("/plants/north/bands/{a}"),
      () => post_sample(ann, sample_h(april)),
    )

    if replies[0].status() == 204 {
      expect judged(replies[1]) == ("high", 0) and stored_count() == 0
    } else {
      expect replies[0].status() == 409 and replies[0].text_at("code") == "table_in_use"
      expect judged(replies[1]) == ("within", a) and stored_count() == 1
    }
  })
}

test "of two tables that are set at once with the same start, one is refused" {
  set_time_limit(120s)
  with_two_plants(cast => {
    replies = overlapping(() => post_table(cast.cy, march), () => post_table(admin(), march))
    expect replies.map(reply => reply.status()).sorted() == [201, 409] and stored_count() == 1
    expect replies.any(reply => reply.contains("start_taken"))
  })
}

// ## Against a model

type Site = north | south
type Day = Int where 1 <= it <= 5
data Spot { plant: Site, day: Day }
type Step = set_from(Spot) | remove_from(Spot) | enter_on(Spot)
type Steps = List<Step> where it.size <= 30

fn Spot.midnight(self) -> Text { "2026-03-0{@day}T00:00:00.000Z" }

// No two spots have the same pH limit, so a sample's shows which table it came from.
fn Spot.brackets(self) -> List<Bracket> {
  [bracket(0, 2.00, 3.00, 8.00, Hundredths.units(1_100 + 10 * Int(@plant) + @day))]
}

// The tables' ids by their starts, and each sample with the id of the table that judged it.
type Model { tables: Map<Spot, Int> = Map(), samples: List<(Spot, Int)> = [] }

fn Model.start_in_force(self, at: Spot) -> Spot? {
  @tables.keys().filter(it => it.plant == at.plant and it.day <= at.day).max_by(it => it.day)
}

fn Model.set_from(edit self, cy: TestClient, spot: Spot) {
  reply = post_table(cy, spot.midnight(), spot.brackets(), spot.plant.name)
  if @tables.has(spot) {
    expect reply.status() == 409 and reply.text_at("code") == "start_taken"
    return
  }

  var with_it = copy self
  with_it.tables[spot] = 0
  under_it = @samples.map(it => it.0).filter(it => with_it.start_in_force(it) == some(spot))
  match under_it.max_by(it => it.day) {
    some(latest) => expect_in_the_way(reply, latest.midnight())
    none => @tables[spot] = reply.int_at("id")
  }
}

fn Model.remove_from(edit self, cy: TestClient, spot: Spot) {
  id = @tables.get(spot) else return
  has_judged = @samples.any(it => it.1 == id)
  expect cy.delete("/plants/{spot.plant.name}/bands/{id}").status()
    == if has_judged { 409 } else { 204 }
  if not has_judged { _ = @tables.swap_remove(spot) }
}

fn Model.table_for(self, spot: Spot) -> Int {
  from = @start_in_force(spot) else return 0
  @tables.get(from) else panic("that's one of its keys")
}

fn Model.enter_on(edit self, chemist: TestClient, spot: Spot) {
  brackets = if @start_in_force(spot) is some(from) { from.brackets() } else { copy stand_ins }
  expect chemist.get("/bands?at={spot.midnight()}").body == json.encode(brackets)
  sample = post_sample(chemist, Entry { taken_at: spot.midnight(), pressure_kpa: 0 })
  expect sample.int_at("band_table") == @table_for(spot)
  expect sample.json_at("ph_max") == "{brackets[0].band.ph_max}"
  @samples.push((spot, @table_for(spot)))
}

test "in any order of sets, removals and entries, each sample's table stays in force for it" (
  steps: Steps,
) {
  set_time_limit(120s)
  with_two_plants(cast => {
    var model = Model {}
    for step in steps {
      match step {
        :set_from(spot) => model.set_from(cast.cy, spot)
        :remove_from(spot) => model.remove_from(cast.cy, spot)
        :enter_on(spot) =>
          model.enter_on(if spot.plant is :north { cast.ann } else { cast.sam }, spot)
      }

      expect model.samples.all(((spot, id)) => model.table_for(spot) == id)
    }

    expect stored_count() == model.tables.size
  })
}
