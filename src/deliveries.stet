// Who is offered a copy of each digest, and what has become of those copies. Only this module uses
// these columns of `digest`, and this is what they mean today:
// - `is_sent` says that the relay has taken some chemist's copy. The digest is then never offered
//   again, though copies that are waiting are still sent. The other columns are no longer updated.
// - `recipients` has the accounts with a copy waiting in the queue. A refusal takes an account out.
//   One that's been removed stays in when its copy is dropped, since it's never offered another.
// - `refusals` says when each account's copy was last refused, by the account's id.
// - `refused_at` is unused. It's left for an earlier build that may still be serving.
import json { Json }
import sql { Row }
import time { Date }
import server/db { Tx }
import server/jobs_sql
import ./access

// One chemist's copy of a digest.
pub data Delivery is Row { account: Int, date: Date }
pub Delivery is Json { is_saved = true }

// A job's owner is its plant.
pub data Deliveries {}

pub Deliveries is jobs_sql.Queue<Text> {
  name = "digests"
  Value = Delivery
}

// Queues a copy of each of the plant's unsent digests, for each chemist who is owed one.
pub fn offer_unsent(edit tx: Tx, plant_id: Str, morning_due_at: Moment) {
  for delivery in copies_owed(edit tx, plant_id, morning_due_at) {
    tx.execute("""
      update {access.digests_of(plant_id)}
      set recipients = array_append(recipients, {delivery.account}) where date = {delivery.date}
      """)
    Deliveries {}.add(edit tx, plant_id, delivery)
  }
}

// A chemist is owed a copy unless they have one waiting, or one was refused after this morning fell
// due. That can happen after an outage, and they then wait for the next morning. The newest digest
// comes first, so that older ones don't hold it up.
fn copies_owed(edit tx: Tx, plant_id: Str, morning_due_at: Moment) -> List<Delivery> {
  tx.all<Delivery>("""
    select account, date from (
      select account.id as account, date,
        account.id = any(recipients) as is_waiting,
        (refusals ->> account.id::text)::timestamptz as last_refusal
      from {access.digests_of(plant_id)}, {access.chemists_for_digest(plant_id)}
      where not is_sent) copies
    where not is_waiting and (last_refusal is null or last_refusal < {morning_due_at})
    order by date desc, account
    """)
}

// How a copy leaves the queue.
pub type Outcome = taken | refused | chemist_removed

// This runs in the transaction that ends the copy's job.
pub fn save_outcome(plant_id: Text, edit tx: Tx, delivery: Delivery, outcome: Outcome) {
  digest = access.digests_of(plant_id).where("date = {delivery.date} and not is_sent")
  match outcome {
    :taken => tx.execute("update {digest} set is_sent = true")
    :refused => tx.execute("""
      update {digest} set recipients = array_remove(recipients, {delivery.account}),
        refusals = refusals || jsonb_build_object({delivery.account}::int8::text, now())
      """)
    :chemist_removed => {}  // A removed chemist is never offered another.
  }
}
