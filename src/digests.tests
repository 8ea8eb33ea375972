import tasks
import server/scenarios {
  Checkpoint, TestClient, becomes_true, checkpoint, kill, last_as_reply, move_clock, set_peer,
  start, wait,
}
import server/test_db
import ./scenes {
  Entry, add_chemist, add_corporate, admin, enter, post_sample, set_up_plant,
  with_samples_from_other_brackets, with_server,
}

with scenarios

// Moves the clock on, and gives the jobs time to run.
fn skip_to(at: Str) {
  move_clock((time.parse(at) else panic("that's a time")) - Moment.from_ms(checkpoint().at))
  wait(5s)
}

fn flag(chemist: TestClient, taken_at: Str = "2027-03-01T08:00:00Z") -> Int {
  enter(chemist, Entry { taken_at, ph: 10.5 })
}

fn north_chemist(time_zone: Str = "UTC") -> TestClient {
  set_up_plant("north", time_zone)
  add_chemist("ann", "north")
}

fn ids_in(body: Str) -> List<Int> {
  body.lines().filter_map(line => (try line.strip_prefix("- Sample ")).cut(',').0.to_int())
}

// The samples in each of the mails that this person got.
fn mailed(since: Checkpoint, name: Str) -> List<List<Int>> {
  since.outgoing_calls("MAIL {name}@example.com").map(call => ids_in(last_as_reply([call]).body))
}

// No digest is due, and no mail is waiting.
fn is_caught_up() -> Bool {
  test_db.rows("select id from plant where digest_due_at <= now() union select id from st_jobs")
    .is_empty()
}

test "each chemist is mailed their own plant's flagged samples from the day before" {
  with_server(() => {
    ann = north_chemist()
    for plant in ["south", "calm"] { set_up_plant(plant) }
    (bo, di) = (add_chemist("bo", "south"), add_chemist("di", "calm"))
    _ = (add_chemist("al", "north"), add_corporate("cy"), enter(ann), enter(di))
    (first, souths) = (flag(ann, "2027-03-01T00:00:00Z"), flag(bo))
    since = checkpoint()

    skip_to("2027-03-02T05:59:00Z")
    (last, todays) = (flag(ann, "2027-03-01T23:59:59Z"), flag(ann, "2027-03-02T00:00:00Z"))
    expect since.outgoing_calls("MAIL").is_empty()

    skip_to("2027-03-02T06:00:00Z")
    expect mailed(since, "ann") == [[first, last]] and mailed(since, "al") == [[first, last]]
    expect mailed(since, "bo") == [[souths]]
    expect last_as_reply(since.outgoing_calls("MAIL bo@example.com")).header("subject")
      == "Plant south, 2027-03-01: 1 sample out of band"
    expect since.outgoing_calls("MAIL").size == 3

    skip_to("2027-03-03T06:00:00Z")
    expect mailed(since, "ann") == [[first, last], [todays]]
    expect since.outgoing_calls("MAIL").size == 5
  })
}

test "the day and the hour of a digest are the plant's own" {
  with_server(() => {
    (ann, since) = (north_chemist("America/Chicago"), checkpoint())
    skip_to("2027-03-02T11:59:00Z")
    (evening, _) = (flag(ann, "2027-03-02T05:59:00Z"), flag(ann, "2027-03-02T06:00:00Z"))
    expect mailed(since, "ann").is_empty()
    skip_to("2027-03-02T12:00:00Z")
    expect mailed(since, "ann") == [[evening]]
  })
}

test "a sample that's entered after its day's mail is in the next one" {
  with_server(() => {
    (ann, since) = (north_chemist(), checkpoint())
    on_time = flag(ann)
    skip_to("2027-03-02T06:00:00Z")
    late = flag(ann)
    skip_to("2027-03-03T06:00:00Z")
    expect mailed(since, "ann") == [[on_time], [late]]
  })
}

test "a sample is mailed by the band that it was judged by, once the brackets differ" {
  with_samples_from_other_brackets(_ => {
    since = checkpoint()
    skip_to("2027-03-02T06:00:00Z")
    expect mailed(since, "ann") == [[2]]
    expect last_as_reply(since.outgoing_calls("MAIL")).body
      .contains("ratio 2.479 is LOW (2.60 to 3.00), pH 9.40 is LOW (9.50 to 10.10)")
  })
}

test "no sample is missed if the server is off for days, and then the relay is down for days" {
  with_server(() => {
    (ann, since) = (north_chemist(), checkpoint())
    id = flag(ann)
    kill()
    set_peer("smtp", :down)
    skip_to("2027-03-05T03:00:00Z")
    start([])
    wait(5s)
    skip_to("2027-03-10T07:00:00Z")
    set_peer("smtp", :ok)
    expect becomes_true(15m, () => mailed(since, "ann") == [[id]])
  })
}

test "a removed chemist gets no mail, even one that was waiting" {
  with_server(() => {
    (ann, since) = (north_chemist(), checkpoint())
    (id, _) = (flag(ann), add_chemist("al", "north"))
    set_peer("smtp", :down)
    skip_to("2027-03-02T06:00:00Z")
    expect admin().delete("/accounts/2").status() == 204
    set_peer("smtp", :ok)
    expect becomes_true(15m, is_caught_up)
    expect mailed(since, "al") == [[id]] and mailed(since, "ann").is_empty()
  })
}

test "a waiting mail goes to the plant's next chemists if all that it was for are removed" {
  with_server(() => {
    (ann, since) = (north_chemist(), checkpoint())
    (id, _) = (flag(ann), add_chemist("al", "north"))
    set_peer("smtp", :down)
    skip_to("2027-03-02T06:00:00Z")
    for account in [2, 3] { expect admin().delete("/accounts/{account}").status() == 204 }
    set_peer("smtp", :ok)
    expect becomes_true(15m, is_caught_up)

    skip_to("2027-03-03T06:00:00Z")
    set_up_plant("south")
    (di, _, _) =
      (add_chemist("di", "north"), add_chemist("ed", "north"), add_chemist("bo", "south"))
    later = flag(di, "2027-03-03T05:00:00Z")
    for day in ["04", "05"] { skip_to("2027-03-{day}T06:00:00Z") }
    for name in ["di", "ed"] { expect mailed(since, name).sorted() == [[id], [later]] }
    expect since.outgoing_calls("MAIL").size == 4
  })
}

test "a mail that one chemist got isn't sent again when another's copy is dropped" {
  with_server(() => {
    (ann, since) = (north_chemist(), checkpoint())
    (id, _) = (flag(ann), add_chemist("al", "north"))
    set_peer("smtp", :down)
    skip_to("2027-03-02T06:00:00Z")
    expect admin().delete("/accounts/2").status() == 204
    set_peer("smtp", :ok)
    expect becomes_true(15m, is_caught_up)

    expect admin().delete("/accounts/3").status() == 204
    _ = add_chemist("di", "north")
    skip_to("2027-03-03T06:00:00Z")
    expect mailed(since, "al") == [[id]] and since.outgoing_calls("MAIL").size == 1
  })
}

test "while a plant has no chemist, its flagged samples wait for the next one" {
  with_server(() => {
    (ann, since) = (north_chemist(), checkpoint())
    id = flag(ann)
    expect admin().delete("/accounts/2").status() == 204
    skip_to("2027-03-02T06:00:00Z")
    _ = add_chemist("al", "north")
    skip_to("2027-03-03T06:00:00Z")
    expect mailed(since, "al") == [[id]] and since.outgoing_calls("MAIL").size == 1
  })
}

test "a mail lists at most 1,000 samples, with the previous day's first" {
  with_server(() => {
    (ann, since) = (north_chemist(), checkpoint())
    _ = flag(ann, "2026-01-01T00:00:00Z")
    with db.Pool = db.new_pool(), db.Db = test_db.of_scene() {
      db.transaction(tx => tx.execute("""
        insert into sample
        select (jsonb_populate_record(sample, jsonb_build_object('id', -n))).*
        from sample, generate_series(1, 1001) n
        """))
    }

    id = flag(ann)
    skip_to("2027-03-02T06:00:00Z")
    body = last_as_reply(since.outgoing_calls("MAIL")).body
    expect ids_in(body).size == 1_000 and ids_in(body)[0] == id
    expect body.contains("leaves out 3 more")
  })
}

// A crash may repeat a mail that the relay has taken, but it's then the same mail.
test "samples that are entered as the digest is made are each in one digest, whatever fails" {
  set_time_limit(10m)
  with_server(() => {
    (ann, since) = (north_chemist(), checkpoint())
    early = flag(ann)
    skip_to("2027-03-02T05:59:50Z")
    retriers = ["a", "b", "c"].map(key => ann.with_header("idempotency-key", key))
    simulate(() => {
      move_clock(5s)
      _ = tasks.map_index(3, i => {
        wait(400ms * i)
        post_sample(retriers[i], Entry { ph: 10.5 })
      })

      wait(2s)
    })

    racing = retriers.map(chemist => flag(chemist))
    skip_to("2027-03-03T06:00:00Z")
    expect becomes_true(15m, is_caught_up)
    different_mails = Set.of(mailed(since, "ann")).keys()
    expect different_mails.flat_map(ids => ids).sorted() == (racing + [early]).sorted()
  })
}

test "a mail that the relay refuses outright is given up and logged, and the next day's still goes" {
  with_server(() => {
    (ann, since) = (north_chemist(), checkpoint())
    _ = flag(ann)
    set_peer("smtp", :status(550))
    skip_to("2027-03-02T06:00:00Z")
    expect test_db.rows("select id from st_jobs where status = 'given_up'").size == 1
    expect since.was_logged("the mail was refused (550")
    set_peer("smtp", :ok)
    id = flag(ann, "2027-03-02T05:00:00Z")
    skip_to("2027-03-03T06:00:00Z")
    expect mailed(since, "ann").last() == some([id])
  })
}
