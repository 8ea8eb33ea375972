import json
import sql
import tasks
import server/scenarios {
  becomes_true, checkpoint, kill, last_as_reply, move_clock, set_peer, start, wait,
}
import server/test_db
import ./database
import ./mail_scenes { flag, ids_in, is_caught_up, mailed, make_due, skip_to }
import ./scenes {
  Entry, add_chemist, add_corporate, admin, copy_sample, enter, north_chemist, post_sample, run_sql,
  set_up_plant, with_database, with_samples_from_other_brackets, with_server,
}

with scenarios

test "each chemist is mailed their own plant's flagged samples from the day before" {
  with_server(() => {
    ann = north_chemist()
    for plant in ["south", "calm"] { set_up_plant(plant) }
    (sam, di) = (add_chemist("sam", "south"), add_chemist("di", "calm"))
    _ = (add_chemist("al", "north"), add_corporate("cy"), enter(ann), enter(di))
    (first, souths) = (flag(ann, "2027-03-01T00:00:00Z"), flag(sam))
    since = checkpoint()

    skip_to("2027-03-02T05:59:00Z")
    (last, todays) = (flag(ann, "2027-03-01T23:59:59Z"), flag(ann, "2027-03-02T00:00:00Z"))
    expect since.outgoing_calls("MAIL").is_empty()

    skip_to("2027-03-02T06:00:00Z")
    expect mailed(since, "ann") == [[first, last]] and mailed(since, "al") == [[first, last]]
    expect mailed(since, "sam") == [[souths]]
    expect last_as_reply(since.outgoing_calls("MAIL sam@example.com")).header("subject")
      == "Plant south, 2027-03-01: 1 sample out of band"
    expect since.outgoing_calls("MAIL").size == 3

    skip_to("2027-03-03T06:00:00Z")
    expect mailed(since, "ann") == [[first, last], [todays]]
    expect since.outgoing_calls("MAIL").size == 5
  })
}

test "the day and the hour of a digest are the plant's own" {
  with_server(() => {
    (ann, since) = (north_chemist("America/Chicago"), checkpoint())
    skip_to("2027-03-02T11:59:00Z")
    (evening, _) = (flag(ann, "2027-03-02T05:59:00Z"), flag(ann, "2027-03-02T06:00:00Z"))
    expect mailed(since, "ann").is_empty()
    skip_to("2027-03-02T12:00:00Z")
    expect mailed(since, "ann") == [[evening]]
  })
}

test "a sample that's entered after its day's mail is in the next one" {
  with_server(() => {
    (ann, since) = (north_chemist(), checkpoint())
    on_time = flag(ann)
    skip_to("2027-03-02T06:00:00Z")
    late = flag(ann)
    skip_to("2027-03-03T06:00:00Z")
    expect mailed(since, "ann") == [[on_time], [late]]
  })
}

test "a day's mail gains no sample if its morning is run again" {
  with_server(() => {
    (ann, since) = (north_chemist(), checkpoint())
    on_time = flag(ann)
    skip_to("2027-03-02T06:00:00Z")
    late = flag(ann)
    make_due("2027-03-02T06:00:01Z")
    expect is_caught_up() and mailed(since, "ann") == [[on_time]]
    skip_to("2027-03-03T06:00:00Z")
    expect mailed(since, "ann") == [[on_time], [late]]
  })
}

test "a sample is mailed by the band that it was judged by, once the brackets differ" {
  with_samples_from_other_brackets(_ => {
    since = checkpoint()
    skip_to("2027-03-02T06:00:00Z")
    expect mailed(since, "ann") == [[2]]
    expect last_as_reply(since.outgoing_calls("MAIL")).body
      .contains("ratio 2.479 is LOW (2.60 to 3.00), pH 9.40 is LOW (9.50 to 10.10)")
  })
}

test "a stored name that would now be refused is still shown, found and mailed" {
  with_server(() => {
    (ann, since, boiler) = (north_chemist(), checkpoint(), "B1\u{2800}")
    _ = flag(ann)
    run_sql(copy_sample([7], json.object().put("boiler", boiler).finish()))
    expect ann.get("/samples/7").text_at("boiler") == boiler
    found = ann.get("/samples?filter={"boiler = '{boiler}'".percent_encode()}")
    expect found.int_at("items.size") == 1 and found.text_at("items.0.boiler") == boiler
    skip_to("2027-03-02T06:00:00Z")
    expect last_as_reply(since.outgoing_calls("MAIL")).body.contains("Sample 7, boiler {boiler},")
  })
}

test "no sample is missed if the server is off for days, and then the relay is down for days" {
  with_server(() => {
    (ann, since) = (north_chemist(), checkpoint())
    id = flag(ann)
    kill()
    set_peer("smtp", :down)
    skip_to("2027-03-05T03:00:00Z")
    start([])
    wait(5s)
    skip_to("2027-03-10T07:00:00Z")
    set_peer("smtp", :ok)
    expect becomes_true(15m, () => mailed(since, "ann") == [[id]])
  })
}

test "while a plant has no chemist, its flagged samples wait for the next one" {
  with_server(() => {
    (ann, since) = (north_chemist(), checkpoint())
    id = flag(ann)
    expect admin().delete("/accounts/2").status() == 204
    skip_to("2027-03-02T06:00:00Z")
    _ = add_chemist("al", "north")
    skip_to("2027-03-03T06:00:00Z")
    expect mailed(since, "al") == [[id]] and since.outgoing_calls("MAIL").size == 1
  })
}

test "a mail lists at most 1,000 samples, with the previous day's first" {
  with_server(() => {
    (ann, since) = (north_chemist(), checkpoint())
    _ = flag(ann, "2026-01-01T00:00:00Z")
    run_sql(copy_sample(List.filled_by(1_001, n => -1 - n)))
    id = flag(ann)
    skip_to("2027-03-02T06:00:00Z")
    body = last_as_reply(since.outgoing_calls("MAIL")).body
    expect ids_in(body).size == 1_000 and ids_in(body)[0] == id
    expect body.contains("leaves out 3 more")
  })
}

// A crash may repeat a mail that the relay has taken, but it's then the same mail.
test "samples that are entered as the digest is made are each in one digest, whatever fails" {
  set_time_limit(10m)
  with_server(() => {
    (ann, since) = (north_chemist(), checkpoint())
    early = flag(ann)
    skip_to("2027-03-02T05:59:50Z")
    retriers = ["a", "b", "c"].map(key => ann.with_header("idempotency-key", key))
    simulate(() => {
      move_clock(5s)
      _ = tasks.map_index(3, i => {
        wait(400ms * i)
        post_sample(retriers[i], Entry { ph: 10.5 })
      })

      wait(2s)
    })

    racing = retriers.map(chemist => flag(chemist))
    skip_to("2027-03-03T06:00:00Z")
    expect becomes_true(15m, is_caught_up)
    different_mails = Set.of(mailed(since, "ann")).keys()
    expect different_mails.flat_map(ids => ids).sorted() == (racing + [early]).sorted()
    message_ids = since.outgoing_calls("MAIL").map(call => call.header("message-id"))
    expect Set.of(message_ids).size == different_mails.size
  })
}

// ## A backlog

table Site | chemist: Str {
  east     | "ed"
  north    | "ann"
  south    | "sam"
}

// In a test a statement takes no time, so this stands in for a backlog. It has the marking of a
// plant's samples wait for a lock.
const marking_waits: sql.Sql = """
  create function wait_for_test() returns trigger language plpgsql as $$ begin
    perform pg_advisory_xact_lock(hashtext(new.plant));
    return new;
  end $$;
  create trigger wait_for_test before update on sample
    for each row execute function wait_for_test()
  """

fn hold_up_marking(plant: Str, until: Moment) {
  var end = until
  with db.Pool = db.new_pool(), db.Db = test_db.of_scene() {
    db.long_snapshot(edit end, (tx, held_until) => {
      _ = tx.one<Text>("select pg_advisory_xact_lock(hashtext({plant}))::text")
      _ = tasks.sleep(held_until - Clock.now())
    })
  }
}

data Entering { site: Site, is_flagged: Bool, is_backdated: Bool }
type Entries = List<Entering> where it.size <= 3

test "a backlog delays only its own mail, and entries delay none" (
  has_backlog: [Bool; 3],
  entries: Entries,
) {
  set_time_limit(120s)
  with_database(database.Migrations.steps, [marking_waits], () => {
    for site in Site.all { set_up_plant(site.name) }
    chemists = Site.all.map(site => add_chemist(site.chemist, site.name))
    var flagged: List<List<Int>> = chemists.map(chemist => [flag(chemist)])
    slow = Site.all.filter(site => has_backlog[Int(site)])
    since = checkpoint()
    skip_to("2027-03-02T05:59:54Z")

    began = Clock.now()
    (_, entered) = tasks.all(
      // The second hold queues behind the marking, so one that's rolled back has to wait again.
      () => tasks.map(slow, site => {
        tasks.all(
          () => hold_up_marking(site.name, began + 6s),
          () => {
            wait(4s)
            hold_up_marking(site.name, began + 10s)
          },
        )
      }),
      () => {
        wait(3s)
        ids = entries.map(it => {
          taken_at = if it.is_backdated { "2020-01-01T00:00:00Z" } else { "2027-03-02T05:00:00Z" }
          enter(chemists[Int(it.site)], Entry {
            taken_at,
            ph: if it.is_flagged { 10.5 } else { 9.4 },
          })
        })

        expect Clock.now() < began + 4s
        wait(2s)
        for site in Site.all {
          expect mailed(since, site.chemist).size == Int(not has_backlog[Int(site)])
        }

        wait(3s)
        for site in Site.all { expect mailed(since, site.chemist).size == 1 }
        ids
      },
    )

    for at, it in entries {
      if it.is_flagged { flagged[Int(it.site)].push(entered[at]) }
    }

    skip_to("2027-03-03T06:00:00Z")
    for site in Site.all {
      expect mailed(since, site.chemist).flat_map(ids => ids).sorted()
        == flagged[Int(site)].sorted()
    }
  })
}
