import json
import sql
import tasks
import time
import server/scenarios {
  Behavior, Checkpoint, TestClient, becomes_true, checkpoint, kill, last_as_reply, move_clock,
  set_peer, set_peer_behavior, start, wait,
}
import server/test_db
import ./database
import ./scenes {
  EarlierBuild, Entry, add_chemist, add_corporate, admin, copy_sample, enter, north_chemist,
  post_sample, queue_old_copy, run_sql, set_up_plant, with_database,
  with_samples_from_other_brackets, with_server,
}

with scenarios

// Moves the clock on, and gives the jobs time to run.
fn skip_to(at: Str) {
  move_clock((time.parse(at) else panic("that's a time")) - Moment.from_ms(checkpoint().at))
  wait(5s)
}

// Moves each plant's next morning to a time that has passed, and gives the jobs time to run.
fn make_due(at: Str) {
  run_sql("update plant set digest_due_at = {at}::text::timestamptz")
  wait(5s)
}

fn flag(chemist: TestClient, taken_at: Str = "2027-03-01T08:00:00Z") -> Int {
  enter(chemist, Entry { taken_at, ph: 10.5 })
}

fn ids_in(body: Str) -> List<Int> {
  body.lines().filter_map(line => (try line.strip_prefix("- Sample ")).cut(',').0.to_int())
}

// The samples in each of the mails that this person got.
fn mailed(since: Checkpoint, name: Str) -> List<List<Int>> {
  since.outgoing_calls("MAIL {name}@example.com").map(call => ids_in(last_as_reply([call]).body))
}

// No digest is due, and no mail is waiting.
fn is_caught_up() -> Bool {
  test_db.rows("select id from plant where digest_due_at <= now() union select id from st_jobs")
    .is_empty()
}

test "each chemist is mailed their own plant's flagged samples from the day before" {
  with_server(() => {
    ann = north_chemist()
    for plant in ["south", "calm"] { set_up_plant(plant) }
    (sam, di) = (add_chemist("sam", "south"), add_chemist("di", "calm"))
    _ = (add_chemist("al", "north"), add_corporate("cy"), enter(ann), enter(di))
    (first, souths) = (flag(ann, "2027-03-01T00:00:00Z"), flag(sam))
    since = checkpoint()

    skip_to("2027-03-02T05:59:00Z")
    (last, todays) = (flag(ann, "2027-03-01T23:59:59Z"), flag(ann, "2027-03-02T00:00:00Z"))
    expect since.outgoing_calls("MAIL").is_empty()

    skip_to("2027-03-02T06:00:00Z")
    expect mailed(since, "ann") == [[first, last]] and mailed(since, "al") == [[first, last]]
    expect mailed(since, "sam") == [[souths]]
    expect last_as_reply(since.outgoing_calls("MAIL sam@example.com")).header("subject")
      == "Plant south, 2027-03-01: 1 sample out of band"
    expect since.outgoing_calls("MAIL").size == 3

    skip_to("2027-03-03T06:00:00Z")
    expect mailed(since, "ann") == [[first, last], [todays]]
    expect since.outgoing_calls("MAIL").size == 5
  })
}

test "the day and the hour of a digest are the plant's own" {
  with_server(() => {
    (ann, since) = (north_chemist("America/Chicago"), checkpoint())
    skip_to("2027-03-02T11:59:00Z")
    (evening, _) = (flag(ann, "2027-03-02T05:59:00Z"), flag(ann, "2027-03-02T06:00:00Z"))
    expect mailed(since, "ann").is_empty()
    skip_to("2027-03-02T12:00:00Z")
    expect mailed(since, "ann") == [[evening]]
  })
}

test "a sample that's entered after its day's mail is in the next one" {
  with_server(() => {
    (ann, since) = (north_chemist(), checkpoint())
    on_time = flag(ann)
    skip_to("2027-03-02T06:00:00Z")
    late = flag(ann)
    skip_to("2027-03-03T06:00:00Z")
    expect mailed(since, "ann") == [[on_time], [late]]
  })
}

test "a day's mail gains no sample if its morning is run again" {
  with_server(() => {
    (ann, since) = (north_chemist(), checkpoint())
    on_time = flag(ann)
    skip_to("2027-03-02T06:00:00Z")
    late = flag(ann)
    make_due("2027-03-02T06:00:01Z")
    expect is_caught_up() and mailed(since, "ann") == [[on_time]]
    skip_to("2027-03-03T06:00:00Z")
    expect mailed(since, "ann") == [[on_time], [late]]
  })
}

test "a sample is mailed by the band that it was judged by, once the brackets differ" {
  with_samples_from_other_brackets(_ => {
    since = checkpoint()
    skip_to("2027-03-02T06:00:00Z")
    expect mailed(since, "ann") == [[2]]
    expect last_as_reply(since.outgoing_calls("MAIL")).body
      .contains("ratio 2.479 is LOW (2.60 to 3.00), pH 9.40 is LOW (9.50 to 10.10)")
  })
}

test "a stored name that would now be refused is still shown, found and mailed" {
  with_server(() => {
    (ann, since, boiler) = (north_chemist(), checkpoint(), "B1\u{2800}")
    _ = flag(ann)
    run_sql(copy_sample([7], json.object().put("boiler", boiler).finish()))
    expect ann.get("/samples/7").text_at("boiler") == boiler
    found = ann.get("/samples?filter={"boiler = '{boiler}'".percent_encode()}")
    expect found.int_at("items.size") == 1 and found.text_at("items.0.boiler") == boiler
    skip_to("2027-03-02T06:00:00Z")
    expect last_as_reply(since.outgoing_calls("MAIL")).body.contains("Sample 7, boiler {boiler},")
  })
}

test "no sample is missed if the server is off for days, and then the relay is down for days" {
  with_server(() => {
    (ann, since) = (north_chemist(), checkpoint())
    id = flag(ann)
    kill()
    set_peer("smtp", :down)
    skip_to("2027-03-05T03:00:00Z")
    start([])
    wait(5s)
    skip_to("2027-03-10T07:00:00Z")
    set_peer("smtp", :ok)
    expect becomes_true(15m, () => mailed(since, "ann") == [[id]])
  })
}

test "a removed chemist gets no mail, even one that was waiting" {
  with_server(() => {
    (ann, since) = (north_chemist(), checkpoint())
    (id, _) = (flag(ann), add_chemist("al", "north"))
    set_peer("smtp", :down)
    skip_to("2027-03-02T06:00:00Z")
    expect admin().delete("/accounts/2").status() == 204
    set_peer("smtp", :ok)
    expect becomes_true(15m, is_caught_up)
    expect mailed(since, "al") == [[id]] and mailed(since, "ann").is_empty()
  })
}

test "a waiting mail goes to the plant's next chemists if all that it was for are removed" {
  with_server(() => {
    (ann, since) = (north_chemist(), checkpoint())
    (id, _) = (flag(ann), add_chemist("al", "north"))
    set_peer("smtp", :down)
    skip_to("2027-03-02T06:00:00Z")
    for account in [2, 3] { expect admin().delete("/accounts/{account}").status() == 204 }
    set_peer("smtp", :ok)
    expect becomes_true(15m, is_caught_up)

    skip_to("2027-03-03T06:00:00Z")
    set_up_plant("south")
    (di, _, _) =
      (add_chemist("di", "north"), add_chemist("ed", "north"), add_chemist("sam", "south"))
    later = flag(di, "2027-03-03T05:00:00Z")
    for day in ["04", "05"] { skip_to("2027-03-{day}T06:00:00Z") }
    for name in ["di", "ed"] { expect mailed(since, name).sorted() == [[id], [later]] }
    expect since.outgoing_calls("MAIL").size == 4
  })
}

test "a mail that one chemist got isn't sent again when another's copy is dropped" {
  with_server(() => {
    (ann, since) = (north_chemist(), checkpoint())
    (id, _) = (flag(ann), add_chemist("al", "north"))
    set_peer("smtp", :down)
    skip_to("2027-03-02T06:00:00Z")
    expect admin().delete("/accounts/2").status() == 204
    set_peer("smtp", :ok)
    expect becomes_true(15m, is_caught_up)

    expect admin().delete("/accounts/3").status() == 204
    _ = add_chemist("di", "north")
    skip_to("2027-03-03T06:00:00Z")
    expect mailed(since, "al") == [[id]] and since.outgoing_calls("MAIL").size == 1
  })
}

test "while a plant has no chemist, its flagged samples wait for the next one" {
  with_server(() => {
    (ann, since) = (north_chemist(), checkpoint())
    id = flag(ann)
    expect admin().delete("/accounts/2").status() == 204
    skip_to("2027-03-02T06:00:00Z")
    _ = add_chemist("al", "north")
    skip_to("2027-03-03T06:00:00Z")
    expect mailed(since, "al") == [[id]] and since.outgoing_calls("MAIL").size == 1
  })
}

test "a mail lists at most 1,000 samples, with the previous day's first" {
  with_server(() => {
    (ann, since) = (north_chemist(), checkpoint())
    _ = flag(ann, "2026-01-01T00:00:00Z")
    run_sql(copy_sample(List.filled_by(1_001, n => -1 - n)))
    id = flag(ann)
    skip_to("2027-03-02T06:00:00Z")
    body = last_as_reply(since.outgoing_calls("MAIL")).body
    expect ids_in(body).size == 1_000 and ids_in(body)[0] == id
    expect body.contains("leaves out 3 more")
  })
}

// A crash may repeat a mail that the relay has taken, but it's then the same mail.
test "samples that are entered as the digest is made are each in one digest, whatever fails" {
  set_time_limit(10m)
  with_server(() => {
    (ann, since) = (north_chemist(), checkpoint())
    early = flag(ann)
    skip_to("2027-03-02T05:59:50Z")
    retriers = ["a", "b", "c"].map(key => ann.with_header("idempotency-key", key))
    simulate(() => {
      move_clock(5s)
      _ = tasks.map_index(3, i => {
        wait(400ms * i)
        post_sample(retriers[i], Entry { ph: 10.5 })
      })

      wait(2s)
    })

    racing = retriers.map(chemist => flag(chemist))
    skip_to("2027-03-03T06:00:00Z")
    expect becomes_true(15m, is_caught_up)
    different_mails = Set.of(mailed(since, "ann")).keys()
    expect different_mails.flat_map(ids => ids).sorted() == (racing + [early]).sorted()
    message_ids = since.outgoing_calls("MAIL").map(call => call.header("message-id"))
    expect Set.of(message_ids).size == different_mails.size
  })
}

// ## A backlog

table Site | chemist: Str {
  east     | "ed"
  north    | "ann"
  south    | "sam"
}

// In a test a statement takes no time, so this stands in for a backlog. It has the marking of a
// plant's samples wait for a lock.
const marking_waits: sql.Sql = """
  create function wait_for_test() returns trigger language plpgsql as $$ begin
    perform pg_advisory_xact_lock(hashtext(new.plant));
    return new;
  end $$;
  create trigger wait_for_test before update on sample
    for each row execute function wait_for_test()
  """

fn hold_up_marking(plant: Str, until: Moment) {
  var end = until
  with db.Pool = db.new_pool(), db.Db = test_db.of_scene() {
    db.long_snapshot(edit end, (tx, held_until) => {
      _ = tx.one<Text>("select pg_advisory_xact_lock(hashtext({plant}))::text")
      _ = tasks.sleep(held_until - Clock.now())
    })
  }
}

data Entering { site: Site, is_flagged: Bool, is_backdated: Bool }
type Entries = List<Entering> where it.size <= 3

test "a backlog delays only its own mail, and entries delay none" (
  has_backlog: [Bool; 3],
  entries: Entries,
) {
  set_time_limit(120s)
  with_database(database.Migrations.steps, [marking_waits], () => {
    for site in Site.all { set_up_plant(site.name) }
    chemists = Site.all.map(site => add_chemist(site.chemist, site.name))
    var flagged: List<List<Int>> = chemists.map(chemist => [flag(chemist)])
    slow = Site.all.filter(site => has_backlog[Int(site)])
    since = checkpoint()
    skip_to("2027-03-02T05:59:54Z")

    began = Clock.now()
    (_, entered) = tasks.all(
      // The second hold queues behind the marking, so one that's rolled back has to wait again.
      () => tasks.map(slow, site => {
        tasks.all(
          () => hold_up_marking(site.name, began + 6s),
          () => {
            wait(4s)
            hold_up_marking(site.name, began + 10s)
          },
        )
      }),
      () => {
        wait(3s)
        ids = entries.map(it => {
          taken_at = if it.is_backdated { "2020-01-01T00:00:00Z" } else { "2027-03-02T05:00:00Z" }
          enter(chemists[Int(it.site)], Entry {
            taken_at,
            ph: if it.is_flagged { 10.5 } else { 9.4 },
          })
        })

        expect Clock.now() < began + 4s
        wait(2s)
        for site in Site.all {
          expect mailed(since, site.chemist).size == Int(not has_backlog[Int(site)])
        }

        wait(3s)
        for site in Site.all { expect mailed(since, site.chemist).size == 1 }
        ids
      },
    )

    for at, it in entries {
      if it.is_flagged { flagged[Int(it.site)].push(entered[at]) }
    }

    skip_to("2027-03-03T06:00:00Z")
    for site in Site.all {
      expect mailed(since, site.chemist).flat_map(ids => ids).sorted()
        == flagged[Int(site)].sorted()
    }
  })
}

// ## Mail that the relay refuses

// From now on, the relay gives this reply to that person's address.
fn answer_for(name: Str, code: Int) {
  behavior = Behavior { response: :status(code), path: "{name}@example.com" }
  set_peer_behavior("smtp", behavior, optional: true)
}

// A copy that's refused doesn't reach the fake relay's list of calls, so this goes by the log.
fn refusals(since: Checkpoint) -> Int {
  since.log_lines().count(line => line.contains("the mail was refused"))
}

// The date and the samples of each mail that this person got, by date.
fn dated_mails(since: Checkpoint, name: Str) -> List<(Text, List<Int>)> {
  since.outgoing_calls("MAIL {name}@example.com")
    .map(call => last_as_reply([call]))
    .map(
      got => (copy got.header("subject").trim_prefix("Plant north, ").cut(':').0, ids_in(got.body))
    )
    .sorted()
}

fn remove_account(id: Int) { expect admin().delete("/accounts/{id}").status() == 204 }

test "a refused mail goes to the chemist's replacement the next morning, even after a restart" {
  with_server(() => {
    (ann, since) = (north_chemist(), checkpoint())
    id = flag(ann)
    answer_for("ann", 550)
    skip_to("2027-03-02T06:00:00Z")
    expect since.was_logged("the mail was refused (550")
    remove_account(2)
    _ = add_chemist("bea", "north")
    kill()
    start([])

    skip_to("2027-03-03T05:59:00Z")
    expect since.outgoing_calls("MAIL").is_empty()
    for day in ["03", "04"] {
      skip_to("2027-03-{day}T06:00:00Z")
      expect dated_mails(since, "bea") == [("2027-03-01", [id])]
    }

    expect since.outgoing_calls("MAIL").size == 1 and refusals(since) == 1
  })
}

test "refused mails are offered once each morning, and keep their own dates and samples" {
  with_server(() => {
    (ann, since) = (north_chemist(), checkpoint())
    first = flag(ann)
    set_peer("smtp", :status(each(550, 554)))
    skip_to("2027-03-02T06:00:00Z")
    second = flag(ann, "2027-03-02T05:00:00Z")
    skip_to("2027-03-03T05:59:00Z")
    expect refusals(since) == 1
    skip_to("2027-03-03T06:00:00Z")
    expect refusals(since) == 3

    set_peer("smtp", :ok)
    for day in ["04", "05"] {
      skip_to("2027-03-{day}T06:00:00Z")
      expect dated_mails(since, "ann") == [("2027-03-01", [first]), ("2027-03-02", [second])]
    }
  })
}

test "a mail that one chemist got isn't offered again to one whose copy was refused" {
  with_server(() => {
    (ann, since) = (north_chemist(), checkpoint())
    (id, _) = (flag(ann), add_chemist("bea", "north"))
    answer_for("ann", 550)
    for day in ["02", "03"] { skip_to("2027-03-{day}T06:00:00Z") }
    expect mailed(since, "bea") == [[id]] and since.outgoing_calls("MAIL").size == 1
    expect refusals(since) == 1
  })
}

test "a mail goes out the next morning if one copy is refused and the other's chemist is removed" {
  with_server(() => {
    (ann, since) = (north_chemist(), checkpoint())
    (id, _) = (flag(ann), add_chemist("bea", "north"))
    answer_for("ann", 550)
    answer_for("bea", 451)
    skip_to("2027-03-02T06:00:00Z")

    // At the later time, Bea's copy isn't due to be tried again until after the morning's mail.
    skip_to(each("2027-03-02T07:00:00Z", "2027-03-03T05:59:00Z"))
    remove_account(3)
    answer_for("ann", 250)
    for day in ["03", "04"] {
      skip_to("2027-03-{day}T06:00:00Z")
      expect dated_mails(since, "ann") == [("2027-03-01", [id])]
    }

    expect since.outgoing_calls("MAIL").size == 1 and is_caught_up()
  })
}

test "a mail that waits for a full mailbox goes to a new chemist the next morning" {
  with_server(() => {
    (ann, since) = (north_chemist(), checkpoint())
    first = flag(ann)
    answer_for("ann", 452)
    for time in ["06:00", "12:00"] { skip_to("2027-03-02T{time}:00Z") }
    second = flag(add_chemist("bea", "north"), "2027-03-02T11:00:00Z")
    both: List<(Text, List<Int>)> = [("2027-03-01", [first]), ("2027-03-02", [second])]
    for day in ["03", "04"] {
      skip_to("2027-03-{day}T06:00:00Z")
      expect dated_mails(since, "bea") == both and dated_mails(since, "ann").is_empty()
    }

    answer_for("ann", 250)
    skip_to("2027-03-05T06:00:00Z")
    expect is_caught_up() and dated_mails(since, "ann") == both
    expect since.outgoing_calls("MAIL").size == 4
    expect Set.of(since.outgoing_calls("MAIL").map(call => call.header("message-id"))).size == 4
  })
}

// After an outage, a queued copy can be tried before the overdue morning's mail is made. This gets
// that order by moving the morning to before the refusal.
test "a copy that's refused as the morning begins isn't tried again until the next one" {
  with_server(() => {
    (ann, since) = (north_chemist(), checkpoint())
    id = flag(ann)
    answer_for("ann", 451)
    skip_to("2027-03-02T06:00:00Z")
    answer_for("ann", 550)
    skip_to("2027-03-03T05:59:00Z")
    make_due("2027-03-03T05:00:00Z")
    expect is_caught_up() and refusals(since) == 1
    answer_for("ann", 250)
    skip_to("2027-03-04T06:00:00Z")
    expect mailed(since, "ann") == [[id]]
  })
}

test "a copy that's refused as the morning begins doesn't keep the mail from another chemist" {
  with_server(() => {
    (ann, since) = (north_chemist(), checkpoint())
    id = flag(ann)
    answer_for("ann", 451)
    skip_to("2027-03-02T06:00:00Z")
    _ = add_chemist("bea", "north")
    answer_for("ann", 550)
    skip_to("2027-03-03T05:59:00Z")
    make_due("2027-03-03T05:00:00Z")
    expect is_caught_up() and refusals(since) == 1 and mailed(since, "bea") == [[id]]
  })
}

// The mail of the 24th was sent to Ann, and the 25th's was sent to Al and is queued for Ann. The
// 26th's is queued for both, the 27th's is older than the table of digests, and the 28th's waits.
test "of the mails that an earlier build left, just those that nobody got are offered again" {
  inserts: [sql.Sql; 3] = [
    "insert into plant values ('north', 'Plant north', 'UTC', '2027-03-02T06:00:00Z')",
    """
      insert into account (name, role, plant, email)
      select name, 'chemist', 'north', name || '@example.com' from unnest(array['ann', 'al']) name
      """,
    """
      insert into digest values
        ('north', '2027-02-24', array[2]), ('north', '2027-02-25', array[2, 3]),
        ('north', '2027-02-26', array[2, 3]), ('north', '2027-02-28', default)
      """,
  ]

  with_database(EarlierBuild.before_mail_outcomes.steps(), inserts, autostart: false, () => {
    for (account, day) in [(2, 25), (2, 26), (3, 26), (2, 27)] {
      queue_old_copy(account, "2027-02-{day}")
    }

    since = checkpoint()
    set_peer("smtp", :status(550))
    start([])
    expect becomes_true(1m, () => refusals(since) == 4)
    for account in [2, 3] { remove_account(account) }
    _ = add_chemist("bea", "north")
    set_peer("smtp", :ok)
    skip_to("2027-03-02T06:00:00Z")
    expect dated_mails(since, "bea").map(each => each.0)
      == ["2027-02-26", "2027-02-27", "2027-02-28"]
  })
}

// ## A model of the mail

type Person = ann | bea

// What the relay does with a person's copies for a day, unless they have no account that day.
table Fate    | code: Int {
  taken       | 250
  deferred    | 451
  refused     | 550
  turned_away | 554
  removed     | 250
}

data Day { fates: [Fate; 2], has_upset: Bool, has_restart: Bool }
type Days = List<Day> where it.size <= 5

data ModelMail { date: Text, ids: List<Int>, queued_for: List<Person>, taken_for: List<Person> }
data Model { unmailed: List<Int> = [], mails: List<ModelMail> = [], refusals: Int = 0 }

fn Model.try_copies(edit self, fates: [Fate; 2]) {
  for edit each in @mails {
    for person in replace(edit each.queued_for, []) {
      match fates[Int(person)] {
        :taken => each.taken_for.push(person)
        :deferred => each.queued_for.push(person)
        :refused | :turned_away => @refusals += 1
        :removed => {}
      }
    }
  }
}

fn Model.morning_after(edit self, date: Str, fates: [Fate; 2]) {
  chemists = Person.all.filter(person => fates[Int(person)] is not :removed)
  if not chemists.is_empty() and not @unmailed.is_empty() {
    @mails.push(ModelMail { date, ids: replace(edit @unmailed, []), queued_for: [], taken_for: [] })
  }

  for edit each in @mails {
    if not each.taken_for.is_empty() { continue }
    for person in chemists { each.queued_for.push_unique(person) }
  }
}

// Adds and removes north's chemists, and sets the relay's answers.
fn arrange(edit chemists: Map<Person, (Int, TestClient)>, fates: [Fate; 2]) {
  for person in Person.all {
    fate = fates[Int(person)]
    answer_for(person.name, fate.code)
    if fate is :removed {
      if chemists.swap_remove(person) is some((account, _)) { remove_account(account) }
    } else if not chemists.has(person) {
      client = add_chemist(person.name, "north")
      accounts = admin().get("/accounts")
      chemists[person] = (accounts.int_at("items.{accounts.int_at("items.size") - 1}.id"), client)
    }
  }
}

fn expect_mail_as_modeled(days: [Day]) {
  for plant in ["north", "south"] { set_up_plant(plant) }
  (_, since) = (add_chemist("sam", "south"), checkpoint())
  var model = Model {}, chemists = Map<Person, (Int, TestClient)>(), flagged = List<Int>()
  good_day = Day { fates: [:taken, :taken], has_upset: false, has_restart: false }
  for at, day in copy days + [good_day] {
    (date, tomorrow) = ("2027-03-0{at + 1}", "2027-03-0{at + 2}")
    arrange(edit chemists, day.fates)
    if day.has_upset and chemists.values().first() is some((_, chemist)) {
      id = flag(chemist, "{date}T05:00:00Z")
      flagged.push(id)
      model.unmailed.push(id)
    }

    if day.has_restart {
      kill()
      start([])
    }

    skip_to("{tomorrow}T05:00:00Z")
    model.try_copies(day.fates)
    skip_to("{tomorrow}T06:00:00Z")
    model.morning_after(date, day.fates)
    model.try_copies(day.fates)

    // Whatever the model says, no upset stays unheard of past a morning when someone can be mailed.
    if day.fates.has(:taken) {
      heard_of = (mailed(since, "ann") + mailed(since, "bea")).flat_map(ids => ids)
      expect flagged.all(id => heard_of.has(id))
    }

    expect refusals(since) == model.refusals
    for person in Person.all {
      theirs = model.mails.filter(each => each.taken_for.has(person))
      expect dated_mails(since, person.name) == theirs.map(each => (each.date, each.ids))
    }
  }

  // Whatever the model says, each flagged sample has reached north in one mail, and only north.
  different_mails = Set.of(dated_mails(since, "ann") + dated_mails(since, "bea")).keys()
  expect different_mails.flat_map(((_, ids)) => ids).sorted() == flagged.sorted()
  expect mailed(since, "sam").is_empty() and is_caught_up()
}

test "a mail is offered until a copy is taken, whatever the relay and the admin do" (days: Days) {
  set_time_limit(120s)
  with_server(() => expect_mail_as_modeled(days))
}
