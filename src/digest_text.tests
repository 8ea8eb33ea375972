import server/row_ids { Id }
import ./access { Plants, Samples }
import ./chemistry { Reading }

fn north() -> Plant {
  Plant { id: Id<Plants>("north"), name: "North Station", time_zone: "America/Chicago" }
}

const first_of_march = Date { year: 2027, month: 3, day: 1 }
const good = Reading { sodium_ug_l: 3_000, phosphate_ug_l: 5_000, ph: 9.40, pressure_kpa: 12_000 }

fn sample_of(id: Int, at: Str, reading: Reading) -> Sample {
  taken_at = time.parse(at) else panic("that's a time")
  Sample {
    id: Id<Samples>(id),
    plant: "north",
    boiler: "B1",
    taken_at,
    date: north().date_at(taken_at),
    entered_by: 2,
    reading,
    band_table: 0,
    verdict: chemistry.judge(chemistry.stand_ins, reading),
  }
}

test "a digest says what's wrong with each sample, by the plant's clocks" {
  listed: List<Sample> = [
    sample_of(7, "2027-03-01T14:00:00Z", Reading { ..good, sodium_ug_l: 3_600 }),
    sample_of(8, "2027-03-02T05:30:00Z", Reading { ..good, phosphate_ug_l: 0 }),
    sample_of(9, "2027-03-01T05:30:00Z", Reading { ..good, ph: 8.70 }),
  ]

  digest = Digest { plant: north(), date: first_of_march, listed, total: 3 }
  expect digest.subject() == "North Station, 2027-03-01: 3 samples out of band"
  expect digest.body() == """
    These samples at North Station were out of band. Times are in America/Chicago.

    Taken on 2027-03-01:
    - Sample 7, boiler B1, 2027-03-01 08:00, 12000 kPa: ratio 2.974 is HIGH (2.30 to 2.80), pH 9.40 is in band (9.10 to 9.90)
    - Sample 8, boiler B1, 2027-03-01 23:30, 12000 kPa: ratio is UNDEFINED, with no phosphate (2.30 to 2.80), pH 9.40 is in band (9.10 to 9.90)

    Taken earlier, and not mailed before:
    - Sample 9, boiler B1, 2027-02-28 23:30, 12000 kPa: ratio 2.479 is in band (2.30 to 2.80), pH 8.70 is LOW (9.10 to 9.90)

    """
}

test "a digest says how many samples it leaves out" {
  only = sample_of(7, "2027-03-01T14:00:00Z", Reading { ..good, ph: 11.00 })
  body = Digest { plant: north(), date: first_of_march, listed: [only], total: 3 }.body()
  expect body.contains("leaves out 2 more") and not body.contains("Taken earlier")
}
