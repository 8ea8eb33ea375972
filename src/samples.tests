import codec
import tasks
import server/scenarios { TestClient, checkpoint, move_clock }
import server/test_db
import ./scenes {
  Entry, add_chemist, add_corporate, admin, copy_sample, enter, expect_refused, ids_on_all_pages,
  north_chemist, post_sample, run_sql, set_up_plant, with_samples_from_other_brackets, with_server,
}

with scenarios

fn stored_count() -> Size { test_db.rows("select id from sample").size }

test "a sample comes back with its ratio, its band and its flag" {
  with_server(() => {
    ann = north_chemist()
    added = post_sample(ann, Entry { sodium_ug_l: 3_600 })
    expect added.status() == 201
    id = added.int_at("id")
    expect added.body
      == "\{\"id\":{id},"
        + `"plant":"north","boiler":"B1","taken_at":"2027-03-01T08:00:00.000Z",`
        + `"date":"2027-03-01","entered_by":2,"sodium_ug_l":3600,"phosphate_ug_l":5000,`
        + `"ph":9.40,"pressure_kpa":12000,"ratio":2.974,"band_table":0,`
        + `"ratio_min":2.30,"ratio_max":2.80,`
        + `"ph_min":9.10,"ph_max":9.90,"ratio_level":"high","ph_level":"within","out_of_band":true}`
    expect ann.get("/samples/{id}").body == added.body
  })
}

test "readings at the edges are stored with the right flag" {
  with_server(() => {
    ann = north_chemist()
    most = 1_000_000_000
    cases = [
      (Entry { sodium_ug_l: 64_372, phosphate_ug_l: 94_971 }, "2.800", "false"),
      (Entry { sodium_ug_l: 64_373, phosphate_ug_l: 94_971 }, "2.800", "true"),
      (Entry { ph: 9.9, pressure_kpa: 13_999 }, "2.479", "false"),
      (Entry { ph: 9.9, pressure_kpa: 14_000 }, "2.479", "true"),
      (Entry { phosphate_ug_l: 0 }, "null", "true"),
      (Entry { sodium_ug_l: 0, ph: 0.0, pressure_kpa: 0 }, "0.000", "true"),
      (Entry { sodium_ug_l: most, phosphate_ug_l: most, ph: 14.0 }, "4.131", "true"),
      (Entry { sodium_ug_l: most, phosphate_ug_l: 1 }, "4130969986.951", "true"),
    ]

    for (entry, ratio, flag) in cases {
      stored = ann.get("/samples/{enter(ann, entry)}")
      expect stored.json_at("ratio") == ratio and stored.json_at("out_of_band") == flag
    }
  })
}

test "a sample keeps its band and its flag once the brackets differ" {
  with_samples_from_other_brackets(ann => {
    band = `"band_table":0,"ratio_min":2.60,"ratio_max":3.00,"ph_min":9.50,"ph_max":10.10,`
    (passed, flagged) = (ann.get("/samples/1").body, ann.get("/samples/2").body)
    expect passed.ends_with(
      band + `"ratio_level":"within","ph_level":"within","out_of_band":false}`
    )
    expect flagged.ends_with(band + `"ratio_level":"low","ph_level":"low","out_of_band":true}`)
    expect ann.get("/samples?sort=id").json_at("items") == "[{passed},{flagged}]"

    // The same two readings are now judged the other way.
    now_flagged = enter(ann, Entry { sodium_ug_l: 3_600, ph: 10.0 })
    _ = enter(ann)
    expect ids_on_all_pages(ann, "/samples?sort=id&filter=out_of_band") == [2, now_flagged]
    expect ann.get("/samples/count?filter=out_of_band").int_at("count") == 2
  })
}

test "an impossible sample is refused" {
  with_server(() => {
    ann = north_chemist()
    entries = [
      Entry { sodium_ug_l: -1 },
      Entry { phosphate_ug_l: 1_000_000_001 },
      Entry { ph: 14.01 },
      Entry { ph: 9.904 },  // Rounding it would move it into the band.
      Entry { pressure_kpa: -1 },
      Entry { boiler: "" },
      Entry { taken_at: "2027-03-01T09:10:00Z" },
      Entry { taken_at: "9999-12-31T23:59:59Z" },
      Entry { taken_at: "0000-01-01T00:00:00Z" },
      Entry { taken_at: "2027-03-01T08:00:00" },
    ]

    for entry in entries { expect post_sample(ann, entry).status() == 400 }
    for extra in [`"plant":"south"`, `"out_of_band":false`] {
      body = json.encode(Entry {}).replace(`"boiler"`, extra + `,"boiler"`)
      expect ann.post("/samples", body).status() == 400
    }

    expect stored_count() == 0
  })
}

test "a boiler's name can't hide a character that would keep its sample out of a search" {
  with_server(() => {
    ann = north_chemist()
    for boiler in ["\u{feff}B1", "B1\u{200b}", "B\u{ad}1", "\u{200b}"] {
      expect post_sample(ann, Entry { boiler }).status() == 400
    }
  })
}

test "a name can't have a blank Braille cell or a formatting character, but may be in any script" {
  with_server(() => {
    ann = north_chemist()
    for boiler in ["B1\u{2800}", "\u{2800}", "B\u{2800}1", "B1\u{fff9}", "B1\u{fffb}"] {
      expect post_sample(ann, Entry { boiler }).status() == 400
    }

    expect ann.get("/samples/count").int_at("count") == 0
    expect admin().post("/plants", `{"id":"other","name":"North\u2800"}`).status() == 400
    for boiler in ["Котёл 1", "\u{2803}\u{2801}", "می\u{200c}خواهم"] {
      expect post_sample(ann, Entry { boiler }).status() == 201
    }
  })
}

test "a sample's date is the date at its plant" {
  with_server(() => {
    ann = north_chemist("America/Chicago")
    expect post_sample(ann, Entry { taken_at: "2027-03-01T05:59:59Z" }).text_at("date")
      == "2027-02-28"
    expect post_sample(ann, Entry { taken_at: "2027-03-01T06:00:00Z" }).text_at("date")
      == "2027-03-01"
  })
}

test "only chemists enter samples, and another plant's chemist can't read one" {
  with_server(() => {
    (ann, cy) = (north_chemist(), add_corporate("cy"))
    set_up_plant("south")
    id = enter(ann)
    expect post_sample(cy).status() == 403 and post_sample(admin()).status() == 403
    expect cy.get("/samples/{id}").status() == 200
    expect add_chemist("al", "north").get("/samples/{id}").status() == 200
    expect add_chemist("sam", "south").get("/samples/{id}").status() == 404
  })
}

test "samples that are entered at once are all kept" {
  with_server(() => {
    chemists = [north_chemist(), add_chemist("al", "north")]
    statuses = tasks.map_index(6, i => post_sample(chemists[i % 2]).status())
    expect statuses.all(status => status == 201) and stored_count() == 6
  })
}

test "a sample whose id is taken gets another" {
  with_server(() => {
    ann = north_chemist()
    _ = enter(ann)

    // This takes each id that ends in 007, for the next two seconds.
    now = checkpoint().at
    run_sql(copy_sample(List.filled_by(2_000, n => (now + 1 + n) * 1_000 + 7)))

    for digits in [7, 7, 8] { Random.below.answer_next(digits) }
    id = enter(ann, Entry { boiler: "B2" })
    expect id % 1_000 == 8 and ann.get("/samples/{id}").text_at("boiler") == "B2"
    expect stored_count() == 2_002
  })
}

test "a retry doesn't store a sample twice, even if a reply is lost" {
  with_server(() => {
    ann = north_chemist().with_header("idempotency-key", "k")
    _ = simulate(only: [:lost_reply], () => post_sample(ann))
    expect post_sample(ann).status() == 201 and stored_count() == 1
  })
}

test "a retry doesn't store a sample twice, even after the library has forgotten its key" {
  with_server(() => {
    ann = north_chemist().with_header("idempotency-key", "k".repeat(3_000))
    first = post_sample(ann)
    for _ in 0..2 {
      move_clock(24h * 30)
      retries = tasks.map_index(3, _ => post_sample(ann))
      expect retries.all(retry => retry.status() == 201 and retry.body == first.body)
      expect stored_count() == 1
    }
  })
}

test "a retry is recognized when its JSON is written another way" {
  with_server(() => {
    ann = north_chemist().with_header("idempotency-key", "k")
    first = post_sample(ann)
    retry = ann.post(
      "/samples",
      """
        \{"ph": 9.40, "pressure_kpa": 12000, "phosphate_ug_l": 5000, "sodium_ug_l": 3000,
          "taken_at": "2027-03-01T02:00:00-06:00", "boiler": "B1"\}
        """,
    )

    expect retry.status() == 201 and retry.body == first.body and stored_count() == 1
  })
}

test "a retry is recognized after its key has been used for another sample" {
  with_server(() => {
    ann = north_chemist().with_header("idempotency-key", "k")
    first = post_sample(ann)
    move_clock(25h)
    _ = enter(ann, Entry { ph: 9.5 })
    retry = post_sample(ann)
    expect retry.status() == 201 and retry.body == first.body and stored_count() == 2
  })
}

test "a sample isn't taken for a retry unless its chemist, its key and its values are the same" {
  with_server(() => {
    (ann, al) = (north_chemist(), add_chemist("al", "north"))
    anns_key = ann.with_header("idempotency-key", "k")
    others = [ann.with_header("idempotency-key", "l"), al.with_header("idempotency-key", "k")]
    for client in [anns_key, others[0], others[1], ann, ann] { _ = enter(client) }
    expect post_sample(anns_key, Entry { ph: 9.5 }).status() == 409
    move_clock(25h)
    expect post_sample(anns_key, Entry { ph: 9.5 }).json_at("ph") == "9.50"
    expect stored_count() == 6
  })
}

test "an impossible time is refused before its key is looked at, and doesn't use the key up" {
  with_server(() => {
    ann = north_chemist().with_header("idempotency-key", "k")
    impossible = Entry { taken_at: "2999-01-01T00:00:00Z" }
    expect_refused(post_sample(ann, impossible), "taken_at")
    first = post_sample(ann)
    expect first.status() == 201
    expect_refused(post_sample(ann, impossible), "taken_at")
    changed = post_sample(ann, Entry { ph: 9.5 })
    expect changed.status() == 409 and changed.text_at("code") == "key_reused"
    retry = post_sample(ann)
    expect retry.status() == 201 and retry.body == first.body and stored_count() == 1
  })
}

type Who = ann | al
type Key = first | second
type Values = in_band | flagged
type Spelling = usual | spaced | local_time
data Request { who: Who, key: Key, values: Values }
type Step = send(Request, Spelling) | skip_a_day
type Steps = List<Step> where it.size <= 20

fn Values.spelled(self, spelling: Spelling) -> Text {
  entry = Entry { ph: if self is :flagged { 10.5 } else { 9.4 } }
  match spelling {
    :usual => json.encode(entry)
    :spaced => json.encode(entry).replace(",", ", ")
    :local_time => json.encode(Entry { ..entry, taken_at: "2027-03-01T02:00:00-06:00" })
  }
}

test "a request is a retry exactly when its chemist, key and values were sent before" (
  steps: Steps,
) {
  set_time_limit(120s)
  with_server(() => {
    chemists = [north_chemist(), add_chemist("al", "north")]
    var replies = Map<Request, Text>(), used_today = Set<(Who, Key)>()
    for step in steps {
      :send(request, spelling) = step else {
        move_clock(25h)
        used_today = Set()
        continue
      }

      client = chemists[Int(request.who)].with_header("idempotency-key", request.key.name)
      reply = client.post("/samples", request.values.spelled(spelling))
      is_key_free = used_today.add((request.who, request.key))
      if replies.get(request) is some(first) {
        expect reply.status() == 201 and reply.body == first
      } else if is_key_free {
        expect reply.status() == 201
        replies[request] = reply.body
      } else {
        expect reply.status() == 409 and reply.text_at("code") == "key_reused"
        expect reply.header("x-key-conflict") == "key_reused"
      }
    }

    expect stored_count() == replies.size
  })
}

test "an empty idempotency key is refused, since it wouldn't make a retry safe" {
  with_server(() => {
    ann = north_chemist().with_header("idempotency-key", " ")
    expect post_sample(ann).status() == 400 and stored_count() == 0
  })
}

test "a retry has the hash that earlier builds stored" {
  new = json.decode<NewSample>(json.encode(Entry {}))
  expect codec.hex(hash_request(2, "k", new))
    == "c37ea8b5e84de469692a522533f8c363962b6d6213425376157eb24b71bbdc02"
}
