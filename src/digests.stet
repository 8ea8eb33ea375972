// Each morning, mails a plant's chemists its flagged samples. One transaction marks the samples as
// being in that day's digest and queues the mails, so none is missed or put in two digests.
import json { Json }
import smtp
import time { Date }
import server/db { Tx }
import server/jobs
import server/jobs_sql
import server/mail
import server/row
import ./access
import ./digest_text { Digest }
import ./plants { Plant }
import ./samples { Sample }

// One chemist's copy of a digest.
data Delivery { account: Int, date: Date }
Delivery is Json { is_saved = true }

// A job's owner is its plant.
data Deliveries {}

Deliveries is jobs_sql.Queue<Text> {
  name = "digests"
  Value = Delivery
}

pub fn queue_when_due() { access.digest_times().when_due(queue_digest) }

fn queue_digest(_: Text, edit tx: Tx, plant_id: Str) {
  // The database's clock said that this was due, so it also says what day it is.
  now = row.required(tx.one<Moment>("select now()"))
  plant = find_plant(edit tx, plant_id)
  next = plants.next_digest_time(plant.zone(), now)
  tx.must_change("update {access.plant_for_digest(plant_id)} set digest_due_at = {next}")

  // With nobody to tell, the samples wait for the plant's next chemist.
  chemists = tx.all<Int>("select id from {access.chemists_for_digest(plant_id)} order by id")
  if chemists.is_empty() { return }

  yesterday = plant.date_at(now).plus_days(-1) else panic("it's after the year 0")
  tx.execute(access.mark_for_digest(plant_id, yesterday))
  digests = access.digests_of(plant_id)
  if count_in_digest(edit tx, plant_id, yesterday) > 0 {
    tx.execute("insert into {digests} (plant, date) values ({plant_id}, {yesterday})")
  }

  // These are that one, and any whose chemists were all removed before it could be sent.
  waiting = tx.execute_all<Date>("""
    update {digests} set recipients = {chemists}::int8[]
    where cardinality(recipients) = 0 returning date
    """)

  for date in waiting {
    for account in chemists {
      Deliveries {}.add(edit tx, plant_id, Delivery { account, date })
    }
  }
}

fn drop_copy(edit tx: Tx, plant_id: Str, delivery: Delivery) {
  tx.execute("""
    update {access.digests_of(plant_id)}
    set recipients = array_remove(recipients, {delivery.account}) where date = {delivery.date}
    """)
}

fn find_plant(edit tx: Tx, plant_id: Str) -> Plant {
  row.required(tx.one<Plant>("select * from {access.plant_for_digest(plant_id)}"))
}

fn count_in_digest(edit tx: Tx, plant_id: Str, date: Date) -> Int {
  flagged = access.flagged_for_digest(plant_id)
  row.required(tx.one<Int>("select count(*) from {flagged} where digest_date = {date}"))
}

// Entering years of old records mustn't make a mail that's too large for the relay.
const max_listed = 1_000

// The latest dates come first, so it's older samples that are left out.
fn read_digest(edit tx: Tx, plant_id: Str, date: Date) -> Digest {
  listed = tx.all<Sample>("""
    select * from {access.flagged_for_digest(plant_id)} where digest_date = {date}
    order by date desc, boiler, taken_at, id limit {max_listed}
    """)

  plant = find_plant(edit tx, plant_id)
  Digest { plant, date, listed, total: count_in_digest(edit tx, plant_id, date) }
}

// A mail is tried until the relay takes it or refuses it outright, however long that takes.
pub fn send_queued(relay: mail.Relay, sender: smtp.Address) {
  Deliveries {}.run_calls(
    :one_peer,
    (plant_id: Text, job: jobs.Job<Delivery>) => send(relay, sender, plant_id, job),
    jobs.Options { give_up: :not_ever },
  )
}

fn send(relay: mail.Relay, sender: smtp.Address, plant_id: Str, job: jobs.Job<Delivery>) {
  // The address and the samples are asked of one plant, and nobody else gets the mail.
  claim before access.chemists_for_digest(plant) { plant == plant_id }
  claim before access.samples_at(plant) { plant == plant_id }
  claim before mail.try_send_smtp(_, _, sent) {
    sent.to.size == 1
      and sent.cc.is_empty()
      and sent.bcc.is_empty()
      and any db.one<Text>(_) returned found {
        found is some(stored) and smtp.Address.parse(stored) == some(sent.to[0].address)
      }
  }

  // A chemist who has been removed since this was queued gets nothing.
  chemists = access.chemists_for_digest(plant_id)
  email = db.one<Text>("""
    select email from {chemists} where id = {job.value.account} and email is not null
    """)
    else return db.transaction(tx => drop_copy(edit tx, plant_id, job.value))
  address = smtp.Address.parse(email) else panic("an address was checked when it was stored")

  digest = db.snapshot(tx => read_digest(edit tx, plant_id, job.value.date))
  message = smtp.Mail {
    sender: smtp.Mailbox { name: "Phosphate Control Records", address: sender },
    to: [smtp.Mailbox { name: "", address }],
    subject: digest.subject(),
    text: digest.body(),
  }

  // Every try sends the same mail, so the key lets a mailbox hide a second copy.
  jobs.require_sent(mail.try_send_smtp(relay, job.idempotency_key, message))
}
