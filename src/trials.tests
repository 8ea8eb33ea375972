import server/scenarios { Reply }
import server/test_db
import ./chemistry { Bracket, Hundredths, bracket, stand_ins }
import ./scenes {
  Cast, Entry, admin, enter, post_table, post_trial, sample_h, sample_w, table_a, table_b,
  with_two_plants,
}

with scenarios

const march: Str = "2026-03-01T00:00:00Z"

// Its `samples`, `newly_flagged` and `newly_cleared`.
fn effect(trial: Reply) -> (Int, Int, Int) {
  expect trial.status() == 200
  (trial.int_at("samples"), trial.int_at("newly_flagged"), trial.int_at("newly_cleared"))
}

test "a trial counts the flags that would change, and changes nothing" {
  with_two_plants(cast => {
    Cast { ann, sam, cy } = cast
    (h, w) = (sample_h(march), sample_w(march))
    for entry in [h, w, w, Entry { ..w, phosphate_ug_l: 0 }] { _ = enter(ann, entry) }
    _ = enter(sam, h)
    before = test_db.rows("select * from sample order by id")
    for client in [ann, cy, admin()] {
      expect client.post("/plants/north/bands/trial", "\{\"brackets\":{json.encode(table_a)}}").body
        == `{"samples":4,"newly_flagged":2,"newly_cleared":1}`
      expect effect(post_trial(client, filter: "out_of_band")) == (2, 0, 1)
      expect effect(post_trial(client, filter: `plant = "south" or true`)) == (4, 2, 1)
      expect effect(post_trial(client, filter: `plant = "south"`)) == (0, 0, 0)
      expect post_trial(client, filter: `ratio_level = "HIGH"`).status() == 400
    }

    expect ann.get("/plants/north/bands").int_at("items.size") == 0
    expect ann.get("/samples/count?filter=out_of_band").int_at("count") == 2
    expect test_db.rows("select * from sample order by id") == before
  })
}

test "a trial starts from each sample's stored flag, whichever table judged it" {
  with_two_plants(cast => {
    a = post_table(cast.cy, march).int_at("id")
    for taken_at in ["2026-02-01T00:00:00Z", march] { _ = enter(cast.ann, sample_h(taken_at)) }
    expect effect(post_trial(cast.ann, table_a)) == (2, 0, 1)
    expect effect(post_trial(cast.ann, stand_ins)) == (2, 1, 0)
    expect effect(post_trial(cast.ann, table_b, "band_table = {a}")) == (1, 1, 0)
  })
}

test "a trial is refused for another plant, bad brackets, a bad filter or a parameter" {
  with_two_plants(cast => {
    Cast { ann, sam, cy } = cast
    (norths, nowheres) = (post_trial(sam), post_trial(sam, plant: "nowhere"))
    expect norths.status() == 404 and nowheres.status() == 404 and norths.body == nowheres.body
    expect post_trial(cy, plant: "nowhere").status() == 404
    expect post_trial(ann, table_a[1..]).text_at("field") == "brackets[0].from_kpa"
    expect post_trial(ann, []).text_at("field") == "brackets"
    expect post_trial(ann, filter: "colour = 1").status() == 400

    (path, brackets) = ("/plants/north/bands/trial", "\"brackets\":{json.encode(table_a)}")
    expect ann.post("{path}?filter=out_of_band", "\{{brackets}}").text_at("field") == "filter"
    expect ann.post(path, "\{{brackets},\"filtre\":\"out_of_band\"}").status() == 400
  })
}

// ## Against `chemistry.judge`

type Step = Int where 0 <= it <= 30
data Shift { kpa: Step, ratio: Step, ph: Step, narrower: Bool }
type Shifts = List<Shift> where it.size <= 3

// Each shift adds a bracket whose band has slid, and may be narrower.
fn brackets_from(shifts: Shifts) -> Brackets {
  var brackets: List<Bracket> = [bracket(0, 2.50, 3.00, 9.40, 10.00)], narrowing = 0
  for at, shift in shifts {
    if shift.narrower { narrowing += 5 }
    (ratio_max, ph_max) = (300 - shift.ratio, 1_000 - shift.ph)
    brackets.push(
      bracket(
        brackets[at].from_kpa + 1 + 500 * shift.kpa,
        Hundredths.units(ratio_max - 50 + narrowing),
        Hundredths.units(ratio_max),
        Hundredths.units(ph_max - 60 + narrowing),
        Hundredths.units(ph_max),
      )
    )
  }

  chemistry.accept(brackets)
}

// On each of a bracket's limits and just past it, and then with the most and least of everything.
fn readings_around(bracket: Bracket) -> List<Reading> {
  (band, most) = (bracket.band, 1_000_000_000)

  // With ten millimoles of phosphate, each 2,299 of sodium adds a hundredth to the ratio.
  (lowest, highest) = (2_299 * band.ratio_min.units, 2_299 * band.ratio_max.units)
  on = Reading {
    sodium_ug_l: lowest,
    phosphate_ug_l: 949_710,
    ph: band.ph_min,
    pressure_kpa: bracket.from_kpa,
  }

  [
    on,
    Reading { ..on, sodium_ug_l: lowest - 1 },
    Reading { ..on, sodium_ug_l: highest, ph: band.ph_max },
    Reading { ..on, sodium_ug_l: highest + 1 },
    Reading { ..on, ph: band.ph_min - 0.01 },
    Reading { ..on, ph: band.ph_max + 0.01 },
    Reading { ..on, pressure_kpa: max(bracket.from_kpa - 1, 0) },
    Reading { ..on, sodium_ug_l: 0, phosphate_ug_l: 0 },
    Reading { ..on, sodium_ug_l: most, phosphate_ug_l: most, pressure_kpa: 100_000 },
  ]
}

test "a trial flags each sample just as a table with those brackets would" (shifts: Shifts) {
  set_time_limit(120s)
  brackets = brackets_from(shifts)
  with_two_plants(cast => {
    for reading in brackets.flat_map(readings_around) {
      body = json.encode(reading).trim_suffix("}") + ",\"boiler\":\"B1\",\"taken_at\":\"{march}\"}"
      stored = cast.ann.post("/samples", body)
      was_flagged = stored.json_at("out_of_band") == "true"
      is_flagged = chemistry.judge(brackets, reading).out_of_band
      expect effect(post_trial(cast.ann, brackets, "id = {stored.int_at("id")}"))
        == (1, Int(is_flagged and not was_flagged), Int(was_flagged and not is_flagged))
    }
  })
}
