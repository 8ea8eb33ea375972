import tasks
import server/scenarios { move_clock }
import ./scenes {
  Entry, add_chemist, enter, expect_refused, north_chemist, post_sample, stored_samples,
  with_server,
}

with scenarios

test "a retry doesn't store a sample twice, even if a reply is lost" {
  with_server(() => {
    ann = north_chemist().with_header("idempotency-key", "k")
    _ = simulate(only: [:lost_reply], () => post_sample(ann))
    expect post_sample(ann).status() == 201 and stored_samples() == 1
  })
}

test "a retry doesn't store a sample twice, even after the library has forgotten its key" {
  with_server(() => {
    ann = north_chemist().with_header("idempotency-key", "k".repeat(3_000))
    first = post_sample(ann)
    for _ in 0..2 {
      move_clock(24h * 30)
      retries = tasks.map_index(3, _ => post_sample(ann))
      expect retries.all(retry => retry.status() == 201 and retry.body == first.body)
      expect stored_samples() == 1
    }
  })
}

test "a retry is recognized when its JSON is written another way" {
  with_server(() => {
    ann = north_chemist().with_header("idempotency-key", "k")
    first = post_sample(ann)
    retry = ann.post(
      "/samples",
      """
        \{"ph": 9.40, "pressure_kpa": 12000, "phosphate_ug_l": 5000, "sodium_ug_l": 3000,
          "taken_at": "2027-03-01T02:00:00-06:00", "boiler": "B1"\}
        """,
    )

    expect retry.status() == 201 and retry.body == first.body and stored_samples() == 1
  })
}

test "a retry is recognized after its key has been used for another sample" {
  with_server(() => {
    ann = north_chemist().with_header("idempotency-key", "k")
    first = post_sample(ann)
    move_clock(25h)
    _ = enter(ann, Entry { ph: 9.5 })
    retry = post_sample(ann)
    expect retry.status() == 201 and retry.body == first.body and stored_samples() == 2
  })
}

test "a sample isn't taken for a retry unless its chemist, its key and its values are the same" {
  with_server(() => {
    (ann, al) = (north_chemist(), add_chemist("al", "north"))
    anns_key = ann.with_header("idempotency-key", "k")
    others = [ann.with_header("idempotency-key", "l"), al.with_header("idempotency-key", "k")]
    for client in [anns_key, others[0], others[1], ann, ann] { _ = enter(client) }
    expect post_sample(anns_key, Entry { ph: 9.5 }).status() == 409
    move_clock(25h)
    expect post_sample(anns_key, Entry { ph: 9.5 }).json_at("ph") == "9.50"
    expect stored_samples() == 6
  })
}

test "an impossible time is refused before its key is looked at, and doesn't use the key up" {
  with_server(() => {
    ann = north_chemist().with_header("idempotency-key", "k")
    impossible = Entry { taken_at: "2999-01-01T00:00:00Z" }
    expect_refused(post_sample(ann, impossible), "taken_at")
    first = post_sample(ann)
    expect first.status() == 201
    expect_refused(post_sample(ann, impossible), "taken_at")
    changed = post_sample(ann, Entry { ph: 9.5 })
    expect changed.status() == 409 and changed.text_at("code") == "key_reused"
    retry = post_sample(ann)
    expect retry.status() == 201 and retry.body == first.body and stored_samples() == 1
  })
}

type Who = ann | al
type Key = first | second
type Values = in_band | flagged
type Spelling = usual | spaced | local_time
data Request { who: Who, key: Key, values: Values }
type Step = send(Request, Spelling) | skip_a_day
type Steps = List<Step> where it.size <= 20

fn Values.spelled(self, spelling: Spelling) -> Text {
  entry = Entry { ph: if self is :flagged { 10.5 } else { 9.4 } }
  match spelling {
    :usual => json.encode(entry)
    :spaced => json.encode(entry).replace(",", ", ")
    :local_time => json.encode(Entry { ..entry, taken_at: "2027-03-01T02:00:00-06:00" })
  }
}

test "a request is a retry exactly when its chemist, key and values were sent before" (
  steps: Steps,
) {
  set_time_limit(120s)
  with_server(() => {
    chemists = [north_chemist(), add_chemist("al", "north")]
    var replies = Map<Request, Text>(), used_today = Set<(Who, Key)>()
    for step in steps {
      :send(request, spelling) = step else {
        move_clock(25h)
        used_today = Set()
        continue
      }

      client = chemists[Int(request.who)].with_header("idempotency-key", request.key.name)
      reply = client.post("/samples", request.values.spelled(spelling))
      is_key_free = used_today.add((request.who, request.key))
      if replies.get(request) is some(first) {
        expect reply.status() == 201 and reply.body == first
      } else if is_key_free {
        expect reply.status() == 201
        replies[request] = reply.body
      } else {
        expect reply.status() == 409 and reply.text_at("code") == "key_reused"
        expect reply.header("x-key-conflict") == "key_reused"
      }
    }

    expect stored_samples() == replies.size
  })
}

test "an empty idempotency key is refused, since it wouldn't make a retry safe" {
  with_server(() => {
    ann = north_chemist().with_header("idempotency-key", " ")
    expect post_sample(ann).status() == 400 and stored_samples() == 0
  })
}
