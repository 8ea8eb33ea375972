// Each morning, mails a plant's chemists its flagged samples. One transaction adds that day's
// digest and marks the samples as being in it, so none is missed or put in two. Until the relay has
// taken a copy of a digest, each morning queues one for every chemist who has none waiting.
import json { Json }
import smtp
import sql { Row }
import time { Date }
import server/db { Tx }
import server/jobs
import server/jobs_sql
import server/mail
import server/row
import ./access
import ./digest_text { Digest }
import ./plants { Plant }
import ./samples { Sample }

// One chemist's copy of a digest.
data Delivery is Row { account: Int, date: Date }
Delivery is Json { is_saved = true }

// A job's owner is its plant.
data Deliveries {}

Deliveries is jobs_sql.Queue<Text> {
  name = "digests"
  Value = Delivery
}

data DuePlant is Row { plant: Plant, digest_due_at: Moment }

// `now` is when the work began, which is well after `due_at` if there's been an outage.
data Morning { plant: Plant, due_at: Moment, now: Moment }

// A backlog holds a connection while it's marked. With the searches' eight, this leaves some over.
const max_plants_at_once = 4

pub fn queue_when_due() {
  jobs_sql.run_due(
    "mornings",
    access.plants_for_digest,
    "digest_due_at",
    once_per: "digest_due_at",
    begin_morning,
    job => make_digest(job.value),
    end_morning,
    jobs.Options { max_concurrent: max_plants_at_once, try_timeout: forever },
  )
}

fn begin_morning(edit tx: Tx, due: DuePlant, _was_cut_short: Bool) -> Morning? {
  // The database's clock said that this was due, so it also says what day it is.
  now = row.required(tx.one<Moment>("select now()"))
  Morning { plant: due.plant, due_at: due.digest_due_at, now }
}

// Marking a backlog takes many seconds, and a serializable transaction that long is rolled back by
// any new sample. Here, one that comes too late just stays unmarked until the next morning.
fn make_digest(morning: Morning) -> Morning {
  plant_id = morning.plant.id.value
  yesterday = morning.plant.date_at(morning.now).plus_days(-1) else panic("it's after the year 0")
  db.read_committed(tx => {
    // A try that was cut short may still be running. Unlike `for update`, this lets entries by.
    _ = tx.one<Text>("select id from {access.plant_for_digest(plant_id)} for no key update")

    // A digest that's been made never gains a sample, since it may have been mailed.
    digests = access.digests_of(plant_id)
    if tx.one<Date>("select date from {digests} where date = {yesterday}") is not none { return }

    // With nobody to tell, the samples wait for the plant's next chemist.
    if tx.all<Int>("select id from {access.chemists_for_digest(plant_id)}").is_empty() { return }

    if tx.execute_and_count(access.mark_for_digest(plant_id, yesterday)) > 0 {
      tx.execute("insert into {digests} (plant, date) values ({plant_id}, {yesterday})")
    }
  })

  morning
}

// This is serializable, so it mustn't read any samples.
fn end_morning(edit tx: Tx, _: DuePlant?, morning: Morning) {
  plant_id = morning.plant.id.value
  next = plants.next_digest_time(morning.plant.zone(), morning.now)
  tx.must_change("update {access.plant_for_digest(plant_id)} set digest_due_at = {next}")

  // A copy that was refused after this morning fell due, as it can be after an outage, waits for
  // the next. The newest digest goes first, so that older ones don't hold it up.
  digests = access.digests_of(plant_id)
  missing = tx.all<Delivery>("""
    select account.id as account, date from {digests}, {access.chemists_for_digest(plant_id)}
    where not is_sent and account.id <> all(recipients)
      and ((refusals ->> account.id::text)::timestamptz >= {morning.due_at}) is not true
    order by date desc, account.id
    """)

  for delivery in missing {
    tx.execute("""
      update {digests} set recipients = array_append(recipients, {delivery.account})
      where date = {delivery.date}
      """)
    Deliveries {}.add(edit tx, plant_id, delivery)
  }
}

fn find_plant(edit tx: Tx, plant_id: Str) -> Plant {
  row.required(tx.one<Plant>("select * from {access.plant_for_digest(plant_id)}"))
}

fn count_in_digest(edit tx: Tx, plant_id: Str, date: Date) -> Int {
  flagged = access.flagged_for_digest(plant_id)
  row.required(tx.one<Int>("select count(*) from {flagged} where digest_date = {date}"))
}

// Entering years of old records mustn't make a mail that's too large for the relay.
const max_listed = 1_000

// The latest dates come first, so it's older samples that are left out.
fn read_digest(edit tx: Tx, plant_id: Str, date: Date) -> Digest {
  listed = tx.all<Sample>("""
    select * from {access.flagged_for_digest(plant_id)} where digest_date = {date}
    order by date desc, boiler, taken_at, id limit {max_listed}
    """)

  plant = find_plant(edit tx, plant_id)
  Digest { plant, date, listed, total: count_in_digest(edit tx, plant_id, date) }
}

// How a copy leaves the queue.
type Outcome = taken | refused | chemist_removed

// A copy is tried until it has an outcome, however long that takes.
pub fn send_queued(relay: mail.Relay, sender: smtp.Address) {
  Deliveries {}.run(
    :one_peer,
    (plant_id: Text, job: jobs.Job<Delivery>) => send(relay, sender, plant_id, job),
    save_outcome,
    jobs.Options { give_up: :not_ever },
  )
}

// This runs in the transaction that ends the copy's job.
fn save_outcome(plant_id: Text, edit tx: Tx, delivery: Delivery, outcome: Outcome) {
  digest = access.digests_of(plant_id).where("date = {delivery.date} and not is_sent")
  match outcome {
    :taken => tx.execute("update {digest} set is_sent = true")
    :refused => tx.execute("""
      update {digest} set recipients = array_remove(recipients, {delivery.account}),
        refusals = refusals || jsonb_build_object({delivery.account}::int8::text, now())
      """)
    :chemist_removed => {}  // A removed chemist is never offered another.
  }
}

fn send(
  relay: mail.Relay,
  sender: smtp.Address,
  plant_id: Str,
  job: jobs.Job<Delivery>,
) -> Outcome {
  // A copy counts as taken just when the relay took it, and as refused just when it refused it.
  claim if succeeds {
    (result is :taken) == (any mail.send(_, _, _) returned sent { sent is :accepted(_) })
      and (result is :refused) == (any mail.send(_, _, _) returned sent { sent is :rejected(_) })
  }

  // The address and the samples are asked of one plant, and nobody else gets the mail.
  claim before access.chemists_for_digest(plant) { plant == plant_id }
  claim before access.samples_at(plant) { plant == plant_id }
  claim before mail.send(_, sent, _) {
    sent.to.size == 1
      and sent.cc.is_empty()
      and sent.bcc.is_empty()
      and any db.one<Text>(_) returned found {
        found is some(stored) and smtp.Address.parse(stored) == some(sent.to[0].address)
      }
  }

  // A chemist who has been removed since this was queued gets nothing.
  chemists = access.chemists_for_digest(plant_id)
  email = db.one<Text>("""
    select email from {chemists} where id = {job.value.account} and email is not null
    """)
    else return :chemist_removed
  address = smtp.Address.parse(email) else panic("an address was checked when it was stored")

  digest = db.snapshot(tx => read_digest(edit tx, plant_id, job.value.date))
  domain = sender.as_str().cut_last('@').1 else panic("an address has an @")
  message = smtp.Mail {
    sender: smtp.Mailbox { name: "Phosphate Control Records", address: sender },
    to: [smtp.Mailbox { name: "", address }],
    subject: digest.subject(),
    text: digest.body(),

    // Every try sends the same mail, so this lets a mailbox hide a second copy.
    message_id: "{job.idempotency_key}@{domain}",
  }

  // `mail.try_send_smtp` would have some refusals, such as a 554, tried every five minutes.
  answer = mail.send(relay, message, mail.Options { command_timeout: 20s })
  if answer is :rejected(receipt) {
    whose: LogLine = "account {job.value.account} at {plant_id}, dated {job.value.date}"
    Log.line("the mail was refused ({receipt.code} at {receipt.stage}) for {whose}")
    return :refused
  }

  jobs.require_sent(mail.verdict(answer))
  :taken
}
