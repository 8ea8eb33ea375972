import server/scenarios {
  Behavior, Checkpoint, TestClient, becomes_true, checkpoint, kill, last_as_reply, set_peer,
  set_peer_behavior, start,
}
import ./mail_scenes { flag, ids_in, is_caught_up, mailed, make_due, skip_to }
import ./scenes {
  EarlierBuild, add_chemist, admin, north_chemist, queue_old_copy, set_up_plant, with_database,
  with_server,
}

with scenarios

fn remove_account(id: Int) { expect admin().delete("/accounts/{id}").status() == 204 }

test "a removed chemist gets no mail, even one that was waiting" {
  with_server(() => {
    (ann, since) = (north_chemist(), checkpoint())
    (id, _) = (flag(ann), add_chemist("al", "north"))
    set_peer("smtp", :down)
    skip_to("2027-03-02T06:00:00Z")
    remove_account(2)
    set_peer("smtp", :ok)
    expect becomes_true(15m, is_caught_up)
    expect mailed(since, "al") == [[id]] and mailed(since, "ann").is_empty()
  })
}

test "a waiting mail goes to the plant's next chemists if all that it was for are removed" {
  with_server(() => {
    (ann, since) = (north_chemist(), checkpoint())
    (id, _) = (flag(ann), add_chemist("al", "north"))
    set_peer("smtp", :down)
    skip_to("2027-03-02T06:00:00Z")
    for account in [2, 3] { remove_account(account) }
    set_peer("smtp", :ok)
    expect becomes_true(15m, is_caught_up)

    skip_to("2027-03-03T06:00:00Z")
    set_up_plant("south")
    (di, _, _) =
      (add_chemist("di", "north"), add_chemist("ed", "north"), add_chemist("sam", "south"))
    later = flag(di, "2027-03-03T05:00:00Z")
    for day in ["04", "05"] { skip_to("2027-03-{day}T06:00:00Z") }
    for name in ["di", "ed"] { expect mailed(since, name).sorted() == [[id], [later]] }
    expect since.outgoing_calls("MAIL").size == 4
  })
}

test "a mail that one chemist got isn't sent again when another's copy is dropped" {
  with_server(() => {
    (ann, since) = (north_chemist(), checkpoint())
    (id, _) = (flag(ann), add_chemist("al", "north"))
    set_peer("smtp", :down)
    skip_to("2027-03-02T06:00:00Z")
    remove_account(2)
    set_peer("smtp", :ok)
    expect becomes_true(15m, is_caught_up)

    remove_account(3)
    _ = add_chemist("di", "north")
    skip_to("2027-03-03T06:00:00Z")
    expect mailed(since, "al") == [[id]] and since.outgoing_calls("MAIL").size == 1
  })
}

// ## Mail that the relay refuses

// From now on, the relay gives this reply to that person's address.
fn answer_for(name: Str, code: Int) {
  behavior = Behavior { response: :status(code), path: "{name}@example.com" }
  set_peer_behavior("smtp", behavior, optional: true)
}

// A copy that's refused doesn't reach the fake relay's list of calls, so this goes by the log.
fn refusals(since: Checkpoint) -> Int {
  since.log_lines().count(line => line.contains("the mail was refused"))
}

// The date and the samples of each mail that this person got, by date.
fn dated_mails(since: Checkpoint, name: Str) -> List<(Text, List<Int>)> {
  since.outgoing_calls("MAIL {name}@example.com")
    .map(call => last_as_reply([call]))
    .map(
      got => (copy got.header("subject").trim_prefix("Plant north, ").cut(':').0, ids_in(got.body))
    )
    .sorted()
}

test "a refused mail goes to the chemist's replacement the next morning, even after a restart" {
  with_server(() => {
    (ann, since) = (north_chemist(), checkpoint())
    id = flag(ann)
    answer_for("ann", 550)
    skip_to("2027-03-02T06:00:00Z")
    expect since.was_logged("the mail was refused (550")
    remove_account(2)
    _ = add_chemist("bea", "north")
    kill()
    start([])

    skip_to("2027-03-03T05:59:00Z")
    expect since.outgoing_calls("MAIL").is_empty()
    for day in ["03", "04"] {
      skip_to("2027-03-{day}T06:00:00Z")
      expect dated_mails(since, "bea") == [("2027-03-01", [id])]
    }

    expect since.outgoing_calls("MAIL").size == 1 and refusals(since) == 1
  })
}

test "refused mails are offered once each morning, and keep their own dates and samples" {
  with_server(() => {
    (ann, since) = (north_chemist(), checkpoint())
    first = flag(ann)
    set_peer("smtp", :status(each(550, 554)))
    skip_to("2027-03-02T06:00:00Z")
    second = flag(ann, "2027-03-02T05:00:00Z")
    skip_to("2027-03-03T05:59:00Z")
    expect refusals(since) == 1
    skip_to("2027-03-03T06:00:00Z")
    expect refusals(since) == 3

    set_peer("smtp", :ok)
    for day in ["04", "05"] {
      skip_to("2027-03-{day}T06:00:00Z")
      expect dated_mails(since, "ann") == [("2027-03-01", [first]), ("2027-03-02", [second])]
    }
  })
}

test "a mail that one chemist got isn't offered again to one whose copy was refused" {
  with_server(() => {
    (ann, since) = (north_chemist(), checkpoint())
    (id, _) = (flag(ann), add_chemist("bea", "north"))
    answer_for("ann", 550)
    for day in ["02", "03"] { skip_to("2027-03-{day}T06:00:00Z") }
    expect mailed(since, "bea") == [[id]] and since.outgoing_calls("MAIL").size == 1
    expect refusals(since) == 1
  })
}

test "a mail goes out the next morning if one copy is refused and the other's chemist is removed" {
  with_server(() => {
    (ann, since) = (north_chemist(), checkpoint())
    (id, _) = (flag(ann), add_chemist("bea", "north"))
    answer_for("ann", 550)
    answer_for("bea", 451)
    skip_to("2027-03-02T06:00:00Z")

    // At the later time, Bea's copy isn't due to be tried again until after the morning's mail.
    skip_to(each("2027-03-02T07:00:00Z", "2027-03-03T05:59:00Z"))
    remove_account(3)
    answer_for("ann", 250)
    for day in ["03", "04"] {
      skip_to("2027-03-{day}T06:00:00Z")
      expect dated_mails(since, "ann") == [("2027-03-01", [id])]
    }

    expect since.outgoing_calls("MAIL").size == 1 and is_caught_up()
  })
}

test "a mail that waits for a full mailbox goes to a new chemist the next morning" {
  with_server(() => {
    (ann, since) = (north_chemist(), checkpoint())
    first = flag(ann)
    answer_for("ann", 452)
    for time in ["06:00", "12:00"] { skip_to("2027-03-02T{time}:00Z") }
    second = flag(add_chemist("bea", "north"), "2027-03-02T11:00:00Z")
    both: List<(Text, List<Int>)> = [("2027-03-01", [first]), ("2027-03-02", [second])]
    for day in ["03", "04"] {
      skip_to("2027-03-{day}T06:00:00Z")
      expect dated_mails(since, "bea") == both and dated_mails(since, "ann").is_empty()
    }

    answer_for("ann", 250)
    skip_to("2027-03-05T06:00:00Z")
    expect is_caught_up() and dated_mails(since, "ann") == both
    expect since.outgoing_calls("MAIL").size == 4
    expect Set.of(since.outgoing_calls("MAIL").map(call => call.header("message-id"))).size == 4
  })
}

// After an outage, a queued copy can be tried before the overdue morning's mail is made. This gets
// that order by moving the morning to before the refusal.
test "a copy that's refused as the morning begins isn't tried again until the next one" {
  with_server(() => {
    (ann, since) = (north_chemist(), checkpoint())
    id = flag(ann)
    answer_for("ann", 451)
    skip_to("2027-03-02T06:00:00Z")
    answer_for("ann", 550)
    skip_to("2027-03-03T05:59:00Z")
    make_due("2027-03-03T05:00:00Z")
    expect is_caught_up() and refusals(since) == 1
    answer_for("ann", 250)
    skip_to("2027-03-04T06:00:00Z")
    expect mailed(since, "ann") == [[id]]
  })
}

test "a copy that's refused as the morning begins doesn't keep the mail from another chemist" {
  with_server(() => {
    (ann, since) = (north_chemist(), checkpoint())
    id = flag(ann)
    answer_for("ann", 451)
    skip_to("2027-03-02T06:00:00Z")
    _ = add_chemist("bea", "north")
    answer_for("ann", 550)
    skip_to("2027-03-03T05:59:00Z")
    make_due("2027-03-03T05:00:00Z")
    expect is_caught_up() and refusals(since) == 1 and mailed(since, "bea") == [[id]]
  })
}

// The mail of the 24th was sent to Ann, and the 25th's was sent to Al and is queued for Ann. The
// 26th's is queued for both, the 27th's is older than the table of digests, and the 28th's waits.
test "of the mails that an earlier build left, just those that nobody got are offered again" {
  inserts: [sql.Sql; 3] = [
    "insert into plant values ('north', 'Plant north', 'UTC', '2027-03-02T06:00:00Z')",
    """
      insert into account (name, role, plant, email)
      select name, 'chemist', 'north', name || '@example.com' from unnest(array['ann', 'al']) name
      """,
    """
      insert into digest values
        ('north', '2027-02-24', array[2]), ('north', '2027-02-25', array[2, 3]),
        ('north', '2027-02-26', array[2, 3]), ('north', '2027-02-28', default)
      """,
  ]

  with_database(EarlierBuild.before_mail_outcomes.steps(), inserts, autostart: false, () => {
    for (account, day) in [(2, 25), (2, 26), (3, 26), (2, 27)] {
      queue_old_copy(account, "2027-02-{day}")
    }

    since = checkpoint()
    set_peer("smtp", :status(550))
    start([])
    expect becomes_true(1m, () => refusals(since) == 4)
    for account in [2, 3] { remove_account(account) }
    _ = add_chemist("bea", "north")
    set_peer("smtp", :ok)
    skip_to("2027-03-02T06:00:00Z")
    expect dated_mails(since, "bea").map(each => each.0)
      == ["2027-02-26", "2027-02-27", "2027-02-28"]
  })
}

// ## A model of the mail

type Person = ann | bea

// What the relay does with a person's copies for a day, unless they have no account that day.
table Fate    | code: Int {
  taken       | 250
  deferred    | 451
  refused     | 550
  turned_away | 554
  removed     | 250
}

data Day { fates: [Fate; 2], has_upset: Bool, has_restart: Bool }
type Days = List<Day> where it.size <= 5

data ModelMail { date: Text, ids: List<Int>, queued_for: List<Person>, taken_for: List<Person> }
data Model { unmailed: List<Int> = [], mails: List<ModelMail> = [], refusals: Int = 0 }

fn Model.try_copies(edit self, fates: [Fate; 2]) {
  for edit each in @mails {
    for person in replace(edit each.queued_for, []) {
      match fates[Int(person)] {
        :taken => each.taken_for.push(person)
        :deferred => each.queued_for.push(person)
        :refused | :turned_away => @refusals += 1
        :removed => {}
      }
    }
  }
}

fn Model.morning_after(edit self, date: Str, fates: [Fate; 2]) {
  chemists = Person.all.filter(person => fates[Int(person)] is not :removed)
  if not chemists.is_empty() and not @unmailed.is_empty() {
    @mails.push(ModelMail { date, ids: replace(edit @unmailed, []), queued_for: [], taken_for: [] })
  }

  for edit each in @mails {
    if not each.taken_for.is_empty() { continue }
    for person in chemists { each.queued_for.push_unique(person) }
  }
}

// Adds and removes north's chemists, and sets the relay's answers.
fn arrange(edit chemists: Map<Person, (Int, TestClient)>, fates: [Fate; 2]) {
  for person in Person.all {
    fate = fates[Int(person)]
    answer_for(person.name, fate.code)
    if fate is :removed {
      if chemists.swap_remove(person) is some((account, _)) { remove_account(account) }
    } else if not chemists.has(person) {
      client = add_chemist(person.name, "north")
      accounts = admin().get("/accounts")
      chemists[person] = (accounts.int_at("items.{accounts.int_at("items.size") - 1}.id"), client)
    }
  }
}

fn expect_mail_as_modeled(days: [Day]) {
  for plant in ["north", "south"] { set_up_plant(plant) }
  (_, since) = (add_chemist("sam", "south"), checkpoint())
  var model = Model {}, chemists = Map<Person, (Int, TestClient)>(), flagged = List<Int>()
  good_day = Day { fates: [:taken, :taken], has_upset: false, has_restart: false }
  for at, day in copy days + [good_day] {
    (date, tomorrow) = ("2027-03-0{at + 1}", "2027-03-0{at + 2}")
    arrange(edit chemists, day.fates)
    if day.has_upset and chemists.values().first() is some((_, chemist)) {
      id = flag(chemist, "{date}T05:00:00Z")
      flagged.push(id)
      model.unmailed.push(id)
    }

    if day.has_restart {
      kill()
      start([])
    }

    skip_to("{tomorrow}T05:00:00Z")
    model.try_copies(day.fates)
    skip_to("{tomorrow}T06:00:00Z")
    model.morning_after(date, day.fates)
    model.try_copies(day.fates)

    // Whatever the model says, no upset stays unheard of past a morning when someone can be mailed.
    if day.fates.has(:taken) {
      heard_of = (mailed(since, "ann") + mailed(since, "bea")).flat_map(ids => ids)
      expect flagged.all(id => heard_of.has(id))
    }

    expect refusals(since) == model.refusals
    for person in Person.all {
      theirs = model.mails.filter(each => each.taken_for.has(person))
      expect dated_mails(since, person.name) == theirs.map(each => (each.date, each.ids))
    }
  }

  // Whatever the model says, each flagged sample has reached north in one mail, and only north.
  different_mails = Set.of(dated_mails(since, "ann") + dated_mails(since, "bea")).keys()
  expect different_mails.flat_map(((_, ids)) => ids).sorted() == flagged.sorted()
  expect mailed(since, "sam").is_empty() and is_caught_up()
}

test "a mail is offered until a copy is taken, whatever the relay and the admin do" (days: Days) {
  set_time_limit(120s)
  with_server(() => expect_mail_as_modeled(days))
}
