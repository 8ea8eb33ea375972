// Each morning, makes a plant's digest of flagged samples. One transaction adds that day's digest
// and marks the samples as being in it, so none is missed or put in two. deliveries.stet then
// queues its copies, and mailer.stet sends them.
import sql { Row }
import time { Date }
import server/db { Tx }
import server/jobs
import server/jobs_sql
import server/row
import ./access
import ./deliveries
import ./plants { Plant }

data DuePlant is Row { plant: Plant, digest_due_at: Moment }

// `now` is when the work began, which is well after `due_at` if there's been an outage.
data Morning { plant: Plant, due_at: Moment, now: Moment }

// A backlog holds a connection while it's marked. With the searches' eight, this leaves some over.
const max_plants_at_once = 4

pub fn queue_when_due() {
  jobs_sql.run_due(
    "mornings",
    access.plants_for_digest,
    "digest_due_at",
    once_per: "digest_due_at",
    begin_morning,
    job => make_digest(job.value),
    reschedule_and_offer_copies,
    jobs.Options { max_concurrent: max_plants_at_once, try_timeout: forever },
  )
}

fn begin_morning(edit tx: Tx, due: DuePlant, _was_cut_short: Bool) -> Morning? {
  // The database's clock said that this was due, so it also says what day it is.
  now = row.required(tx.one<Moment>("select now()"))
  Morning { plant: due.plant, due_at: due.digest_due_at, now }
}

// Marking a backlog takes many seconds, and a serializable transaction that long is rolled back by
// any new sample. Here, one that comes too late just stays unmarked until the next morning.
fn make_digest(morning: Morning) -> Morning {
  plant_id = morning.plant.id.value
  yesterday = morning.plant.date_at(morning.now).plus_days(-1) else panic("it's after the year 0")
  db.read_committed(tx => {
    // A try that was cut short may still be running. Unlike `for update`, this lets entries by.
    _ = tx.one<Text>("select id from {access.plant_for_digest(plant_id)} for no key update")

    // A digest that's been made never gains a sample, since it may have been mailed.
    digests = access.digests_of(plant_id)
    if tx.one<Date>("select date from {digests} where date = {yesterday}") is not none { return }

    // With nobody to tell, the samples wait for the plant's next chemist.
    if tx.all<Int>("select id from {access.chemists_for_digest(plant_id)}").is_empty() { return }

    if tx.execute_and_count(access.mark_for_digest(plant_id, yesterday)) > 0 {
      tx.execute("insert into {digests} (plant, date) values ({plant_id}, {yesterday})")
    }
  })

  morning
}

// This is serializable, so it mustn't read any samples.
fn reschedule_and_offer_copies(edit tx: Tx, _: DuePlant?, morning: Morning) {
  plant_id = morning.plant.id.value
  next = plants.next_digest_time(morning.plant.zone(), morning.now)
  tx.must_change("update {access.plant_for_digest(plant_id)} set digest_due_at = {next}")
  deliveries.offer_unsent(edit tx, plant_id, morning.due_at)
}
