// Sends each queued copy of a digest through the relay.
import smtp
import time { Date }
import server/db { Tx }
import server/jobs
import server/jobs_sql { Queue }
import server/mail
import server/row
import ./access
import ./deliveries { Deliveries, Delivery, Outcome }
import ./digest_text { Digest }
import ./plants { Plant }
import ./samples { Sample }

// A copy is tried until it has an outcome, however long that takes.
pub fn send_queued(relay: mail.Relay, sender: smtp.Address) {
  Deliveries {}.run(
    :one_peer,
    (plant_id: Text, job: jobs.Job<Delivery>) => send(relay, sender, plant_id, job),
    deliveries.save_outcome,
    jobs.Options { give_up: :not_ever },
  )
}

fn send(
  relay: mail.Relay,
  sender: smtp.Address,
  plant_id: Str,
  job: jobs.Job<Delivery>,
) -> Outcome {
  // A copy counts as taken just when the relay took it, and as refused just when it refused it.
  claim if succeeds {
    (result is :taken) == (any mail.send(_, _, _) returned sent { sent is :accepted(_) })
      and (result is :refused) == (any mail.send(_, _, _) returned sent { sent is :rejected(_) })
  }

  // The address and the samples are asked of one plant, and nobody else gets the mail.
  claim before access.chemists_for_digest(plant) { plant == plant_id }
  claim before access.samples_at(plant) { plant == plant_id }
  claim before mail.send(_, sent, _) {
    sent.to.size == 1
      and sent.cc.is_empty()
      and sent.bcc.is_empty()
      and any db.one<Text>(_) returned found {
        found is some(stored) and smtp.Address.parse(stored) == some(sent.to[0].address)
      }
  }

  // A chemist who has been removed since this was queued gets nothing.
  chemists = access.chemists_for_digest(plant_id)
  email = db.one<Text>("""
    select email from {chemists} where id = {job.value.account} and email is not null
    """)
    else return :chemist_removed
  address = smtp.Address.parse(email) else panic("an address was checked when it was stored")

  digest = db.snapshot(tx => read_digest(edit tx, plant_id, job.value.date))
  domain = sender.as_str().cut_last('@').1 else panic("an address has an @")
  message = smtp.Mail {
    sender: smtp.Mailbox { name: "Phosphate Control Records", address: sender },
    to: [smtp.Mailbox { name: "", address }],
    subject: digest.subject(),
    text: digest.body(),

    // Every try sends the same mail, so this lets a mailbox hide a second copy.
    message_id: "{job.idempotency_key}@{domain}",
  }

  // `mail.try_send_smtp` would have some refusals, such as a 554, tried every five minutes.
  // Even here, a 5xx that isn't about the mail, such as `550 5.4.5`, is retried.
  answer = mail.send(relay, message, mail.Options { command_timeout: 20s })
  if answer is :rejected(receipt) {
    whose: LogLine = "account {job.value.account} at {plant_id}, dated {job.value.date}"
    Log.line("the mail was refused ({receipt.code} at {receipt.stage}) for {whose}")
    return :refused
  }

  jobs.require_sent(mail.verdict(answer))
  :taken
}

fn find_plant(edit tx: Tx, plant_id: Str) -> Plant {
  row.required(tx.one<Plant>("select * from {access.plant_for_digest(plant_id)}"))
}

fn count_in_digest(edit tx: Tx, plant_id: Str, date: Date) -> Int {
  flagged = access.flagged_for_digest(plant_id)
  row.required(tx.one<Int>("select count(*) from {flagged} where digest_date = {date}"))
}

// Entering years of old records mustn't make a mail that's too large for the relay.
const max_listed = 1_000

// The latest dates come first, so it's older samples that are left out.
fn read_digest(edit tx: Tx, plant_id: Str, date: Date) -> Digest {
  listed = tx.all<Sample>("""
    select * from {access.flagged_for_digest(plant_id)} where digest_date = {date}
    order by date desc, boiler, taken_at, id limit {max_listed}
    """)

  plant = find_plant(edit tx, plant_id)
  Digest { plant, date, listed, total: count_in_digest(edit tx, plant_id, date) }
}
