// What the database refuses by itself. No route sends such a statement, so these send their own.
import error
import json
import sql
import server/scenarios
import server/test_db
import ./chemistry { Level, stand_ins }
import ./scenes {
  Entry, add_chemist, admin, copy_sample, enter, post_table, run_sql, set_up_plant, stored_samples,
  table_a, with_server,
}

with scenarios

// Returns the database's reason for refusing the statement, or none if it was committed.
fn refusal(statement: sql.Statement) -> Text? {
  run_sql(statement) catch e { return "{e.detail()}" }
  none
}

fn breaks(rule: Str, statement: sql.Statement) -> Bool {
  refusal(statement) is some(reason) and reason.contains(rule)
}

// Adds a copy of the first sample, with the columns that are in this JSON object changed.
fn insert_copy(changes: Str) -> sql.Statement { copy_sample([-stored_samples()], changes) }

// Ann has entered it. Her account is 2, Al's at the same plant is 3, and Sam's at another is 4.
fn with_a_sample(entry: Entry = Entry {}, scene: fn()) {
  with_server(() => {
    for plant in ["north", "south"] { set_up_plant(plant) }
    _ = enter(add_chemist("ann", "north"), entry)
    _ = (add_chemist("al", "north"), add_chemist("sam", "south"))
    scene()
  })
}

test "the database refuses a flag that doesn't match the row" {
  with_a_sample(() => {
    expect refusal(insert_copy(`{"ph":9.90}`)) is none
    for changes in [`{"ph":9.91}`, `{"sodium_ug_l":3600}`, `{"out_of_band":true}`] {
      expect breaks("flag_matches_band", insert_copy(changes))
    }
  })
}

test "the database refuses a level that doesn't match the row" {
  with_a_sample(() => {
    // The phosphate is a millimole, and the band is 2.30 to 2.80 and pH 9.10 to 9.90.
    cases = [
      ("ratio_level", `"phosphate_ug_l":94971,"sodium_ug_l":52876`, Level.low),
      ("ratio_level", `"phosphate_ug_l":94971,"sodium_ug_l":52877`, Level.within),
      ("ratio_level", `"phosphate_ug_l":94971,"sodium_ug_l":64372`, Level.within),
      ("ratio_level", `"phosphate_ug_l":94971,"sodium_ug_l":64373`, Level.high),
      ("ratio_level", `"phosphate_ug_l":0`, Level.undefined),
      ("ph_level", `"ph":9.09`, Level.low),
      ("ph_level", `"ph":9.10`, Level.within),
      ("ph_level", `"ph":9.90`, Level.within),
      ("ph_level", `"ph":9.91`, Level.high),
    ]

    for (column, reading, right) in cases {
      for level in Level.all {
        verdict = "\"{column}\":\"{level.name}\",\"out_of_band\":{right != :within}"
        insert = insert_copy("\{{reading},{verdict}}")
        if level == right {
          expect refusal(insert) is none
        } else {
          expect breaks("{column}_matches_band", insert)
        }
      }
    }
  })
}

test "at both ends of each bracket, the database takes that bracket's band and no other" {
  // This is too low for any band, so its levels and its flag suit them all.
  with_a_sample(Entry { sodium_ug_l: 0, ph: 0.0 }, () => {
    for at, bracket in stand_ins {
      highest = if stand_ins.get(at + 1) is some(next) { next.from_kpa - 1 } else { 100_000 }
      for pressure in [bracket.from_kpa, highest] {
        for other in stand_ins {
          changes = json.encode(other.band).trim_suffix("}") + ",\"pressure_kpa\":{pressure}}"
          if other.band == bracket.band {
            expect refusal(insert_copy(changes)) is none
          } else {
            expect breaks("band_is_the_one_in_force", insert_copy(changes))
          }
        }
      }
    }
  })
}

test "the database takes the band of the table that's in force, and no other" {
  with_a_sample(Entry { sodium_ug_l: 0, ph: 0.0 }, () => {
    (before, start) = ("2027-03-01T08:59:59.999999Z", "2027-03-01T09:00:00Z")
    expect post_table(admin(), start).int_at("id") == 1
    expect post_table(admin(), before, plant: "south").int_at("id") == 2
    choices = [(0, stand_ins[2]), (1, table_a[0]), (1, table_a[1])]
    for right, (taken_at, pressure) in [(before, 11_000), (start, 10_999), (start, 11_000)] {
      for band_table in 0..3 {
        for (_, other) in choices {
          changes = json.encode(other.band).trim_suffix("}")
            + ",\"band_table\":{band_table},\"taken_at\":\"{taken_at}\",\"pressure_kpa\":{pressure}}"
          if (band_table, other) == choices[right] {
            expect refusal(insert_copy(changes)) is none
          } else {
            expect breaks("band_is_the_one_in_force", insert_copy(changes))
          }
        }
      }
    }
  })
}

test "the database refuses a sample that its own plant's chemist didn't enter" {
  with_a_sample(() => {
    expect refusal(insert_copy(`{"entered_by":3}`)) is none
    for changes in [`{"entered_by":1}`, `{"entered_by":4}`, `{"plant":"south"}`] {
      expect breaks("entered_by_its_plants_chemist", insert_copy(changes))
    }
  })
}

test "the database refuses to change or delete a sample" {
  with_a_sample(() => {
    before = test_db.rows("select * from sample")

    // Each of these leaves a row that could have been entered.
    expect breaks("sample_is_final", "update sample set id = -id")
    expect breaks("sample_is_final", "update sample set boiler = 'B2'")
    expect breaks("sample_is_final", "update sample set taken_at = taken_at + interval '1 ms'")
    expect breaks("sample_is_final", "update sample set date = date - 1")
    expect breaks("sample_is_final", "update sample set sodium_ug_l = 3001")
    expect breaks("sample_is_final", "update sample set phosphate_ug_l = 5001")
    expect breaks("sample_is_final", "update sample set ph = 9.90")
    expect breaks("sample_is_final", "update sample set pressure_kpa = 20000")
    expect breaks("sample_is_final", "update sample set ratio_min = 2.20")
    expect breaks("sample_is_final", "update sample set ratio_max = 3.00")
    expect breaks("sample_is_final", "update sample set ph_min = 9.00")
    expect breaks("sample_is_final", "update sample set ph_max = 10.50")
    expect breaks("sample_is_final", "update sample set entered_by = 3")
    expect breaks("sample_is_final", "update sample set entered_by = 4, plant = 'south'")
    expect breaks("request_hash_is_final", "update sample set request_hash = 'other'")
    expect breaks("band_table_is_final", "update sample set band_table = 1")
    expect breaks("sample_is_kept", "delete from sample")
    expect test_db.rows("select * from sample") == before
  })
}

test "a sample can be put in a digest, and then can't be moved or taken out" {
  with_a_sample(Entry { ph: 10.5 }, () => {
    expect breaks("sample_is_final", "update sample set digest_date = date, boiler = 'B2'")
    expect refusal("update sample set digest_date = date") is none
    expect breaks("sample_is_in_one_digest", "update sample set digest_date = date + 1")
    expect breaks("sample_is_in_one_digest", "update sample set digest_date = null")
  })
}

// Adds a copy of the first table, with another start.
fn insert_table(start: Str) -> sql.Statement {
  """
    insert into band_table (plant, effective_from, reason, brackets, set_by, set_at)
    select plant, {start}::text::timestamptz, reason, brackets, set_by, set_at
    from band_table where id = 1
    """
}

test "the database refuses to edit a table, or to change which one a sample is under" {
  with_a_sample(() => {
    expect post_table(admin(), "2027-03-01T09:00:00Z").int_at("id") == 1
    expect breaks("band_table_is_never_edited", "update band_table set reason = 'Other'")
    for start in ["2027-01-01T00:00:00Z", "2027-03-01T08:00:00Z"] {
      expect breaks("no_sample_changes_table", insert_table(start))
    }

    expect refusal(insert_table("2027-03-01T08:00:00.000001Z")) is none
    _ = enter(add_chemist("di", "north"), Entry { taken_at: "2027-03-01T09:00:00Z" })
    expect breaks("no_sample_changes_table", "delete from band_table where id = 1")
    expect breaks("no_sample_changes_table", "delete from band_table")
    expect refusal("delete from band_table where id <> 1") is none
  })
}

// An older build that's still serving would send this. A 400 would tell its client not to retry.
test "a sample with the wrong band is refused as the server's fault, and not the client's" {
  with_a_sample(() => {
    expect run_sql(insert_copy(`{"band_table":1}`)) fails error.Error { status: 500, .. }
  })
}
