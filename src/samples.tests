import codec
import tasks
import server/scenarios { checkpoint }
import ./scenes {
  Entry, add_chemist, add_corporate, admin, copy_sample, enter, ids_on_all_pages, north_chemist,
  post_sample, run_sql, set_up_plant, stored_samples, with_samples_from_other_brackets, with_server,
}

with scenarios

test "a sample comes back with its ratio, its band and its flag" {
  with_server(() => {
    ann = north_chemist()
    added = post_sample(ann, Entry { sodium_ug_l: 3_600 })
    expect added.status() == 201
    id = added.int_at("id")
    expect added.body
      == "\{\"id\":{id},"
        + `"plant":"north","boiler":"B1","taken_at":"2027-03-01T08:00:00.000Z",`
        + `"date":"2027-03-01","entered_by":2,"sodium_ug_l":3600,"phosphate_ug_l":5000,`
        + `"ph":9.40,"pressure_kpa":12000,"ratio":2.974,"band_table":0,`
        + `"ratio_min":2.30,"ratio_max":2.80,`
        + `"ph_min":9.10,"ph_max":9.90,"ratio_level":"high","ph_level":"within","out_of_band":true}`
    expect ann.get("/samples/{id}").body == added.body
  })
}

test "readings at the edges are stored with the right flag" {
  with_server(() => {
    ann = north_chemist()
    most = 1_000_000_000
    cases = [
      (Entry { sodium_ug_l: 64_372, phosphate_ug_l: 94_971 }, "2.800", "false"),
      (Entry { sodium_ug_l: 64_373, phosphate_ug_l: 94_971 }, "2.800", "true"),
      (Entry { ph: 9.9, pressure_kpa: 13_999 }, "2.479", "false"),
      (Entry { ph: 9.9, pressure_kpa: 14_000 }, "2.479", "true"),
      (Entry { phosphate_ug_l: 0 }, "null", "true"),
      (Entry { sodium_ug_l: 0, ph: 0.0, pressure_kpa: 0 }, "0.000", "true"),
      (Entry { sodium_ug_l: most, phosphate_ug_l: most, ph: 14.0 }, "4.131", "true"),
      (Entry { sodium_ug_l: most, phosphate_ug_l: 1 }, "4130969986.951", "true"),
    ]

    for (entry, ratio, flag) in cases {
      stored = ann.get("/samples/{enter(ann, entry)}")
      expect stored.json_at("ratio") == ratio and stored.json_at("out_of_band") == flag
    }
  })
}

test "a sample keeps its band and its flag once the brackets differ" {
  with_samples_from_other_brackets(ann => {
    band = `"band_table":0,"ratio_min":2.60,"ratio_max":3.00,"ph_min":9.50,"ph_max":10.10,`
    (passed, flagged) = (ann.get("/samples/1").body, ann.get("/samples/2").body)
    expect passed.ends_with(
      band + `"ratio_level":"within","ph_level":"within","out_of_band":false}`
    )
    expect flagged.ends_with(band + `"ratio_level":"low","ph_level":"low","out_of_band":true}`)
    expect ann.get("/samples?sort=id").json_at("items") == "[{passed},{flagged}]"

    // The same two readings are now judged the other way.
    now_flagged = enter(ann, Entry { sodium_ug_l: 3_600, ph: 10.0 })
    _ = enter(ann)
    expect ids_on_all_pages(ann, "/samples?sort=id&filter=out_of_band") == [2, now_flagged]
    expect ann.get("/samples/count?filter=out_of_band").int_at("count") == 2
  })
}

test "an impossible sample is refused" {
  with_server(() => {
    ann = north_chemist()
    entries = [
      Entry { sodium_ug_l: -1 },
      Entry { phosphate_ug_l: 1_000_000_001 },
      Entry { ph: 14.01 },
      Entry { ph: 9.904 },  // Rounding it would move it into the band.
      Entry { pressure_kpa: -1 },
      Entry { boiler: "" },
      Entry { taken_at: "2027-03-01T09:10:00Z" },
      Entry { taken_at: "9999-12-31T23:59:59Z" },
      Entry { taken_at: "0000-01-01T00:00:00Z" },
      Entry { taken_at: "2027-03-01T08:00:00" },
    ]

    for entry in entries { expect post_sample(ann, entry).status() == 400 }
    for extra in [`"plant":"south"`, `"out_of_band":false`] {
      body = json.encode(Entry {}).replace(`"boiler"`, extra + `,"boiler"`)
      expect ann.post("/samples", body).status() == 400
    }

    expect stored_samples() == 0
  })
}

test "a boiler's name can't hide a character that would keep its sample out of a search" {
  with_server(() => {
    ann = north_chemist()
    for boiler in ["\u{feff}B1", "B1\u{200b}", "B\u{ad}1", "\u{200b}"] {
      expect post_sample(ann, Entry { boiler }).status() == 400
    }
  })
}

test "a name can't have a blank Braille cell or a formatting character, but may be in any script" {
  with_server(() => {
    ann = north_chemist()
    for boiler in ["B1\u{2800}", "\u{2800}", "B\u{2800}1", "B1\u{fff9}", "B1\u{fffb}"] {
      expect post_sample(ann, Entry { boiler }).status() == 400
    }

    expect ann.get("/samples/count").int_at("count") == 0
    expect admin().post("/plants", `{"id":"other","name":"North\u2800"}`).status() == 400
    for boiler in ["Котёл 1", "\u{2803}\u{2801}", "می\u{200c}خواهم"] {
      expect post_sample(ann, Entry { boiler }).status() == 201
    }
  })
}

test "a sample's date is the date at its plant" {
  with_server(() => {
    ann = north_chemist("America/Chicago")
    expect post_sample(ann, Entry { taken_at: "2027-03-01T05:59:59Z" }).text_at("date")
      == "2027-02-28"
    expect post_sample(ann, Entry { taken_at: "2027-03-01T06:00:00Z" }).text_at("date")
      == "2027-03-01"
  })
}

test "only chemists enter samples, and another plant's chemist can't read one" {
  with_server(() => {
    (ann, cy) = (north_chemist(), add_corporate("cy"))
    set_up_plant("south")
    id = enter(ann)
    expect post_sample(cy).status() == 403 and post_sample(admin()).status() == 403
    expect cy.get("/samples/{id}").status() == 200
    expect add_chemist("al", "north").get("/samples/{id}").status() == 200
    expect add_chemist("sam", "south").get("/samples/{id}").status() == 404
  })
}

test "samples that are entered at once are all kept" {
  with_server(() => {
    chemists = [north_chemist(), add_chemist("al", "north")]
    statuses = tasks.map_index(6, i => post_sample(chemists[i % 2]).status())
    expect statuses.all(status => status == 201) and stored_samples() == 6
  })
}

test "a sample whose id is taken gets another" {
  with_server(() => {
    ann = north_chemist()
    _ = enter(ann)

    // This takes each id that ends in 007, for the next two seconds.
    now = checkpoint().at
    run_sql(copy_sample(List.filled_by(2_000, n => (now + 1 + n) * 1_000 + 7)))

    for digits in [7, 7, 8] { Random.below.answer_next(digits) }
    id = enter(ann, Entry { boiler: "B2" })
    expect id % 1_000 == 8 and ann.get("/samples/{id}").text_at("boiler") == "B2"
    expect stored_samples() == 2_002
  })
}

test "a retry has the hash that earlier builds stored" {
  new = json.decode<NewSample>(json.encode(Entry {}))
  expect codec.hex(retries.hash_request(2, "k", new))
    == "c37ea8b5e84de469692a522533f8c363962b6d6213425376157eb24b71bbdc02"
}
