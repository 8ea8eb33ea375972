// Helpers for tests of the daily mail.
import time
import server/scenarios { Checkpoint, TestClient, checkpoint, last_as_reply, move_clock, wait }
import server/test_db
import ./scenes { Entry, enter, run_sql }

// Moves the clock on, and gives the jobs time to run.
pub fn skip_to(at: Str) {
  move_clock((time.parse(at) else panic("that's a time")) - Moment.from_ms(checkpoint().at))
  wait(5s)
}

// Moves each plant's next morning to a time that has passed, and gives the jobs time to run.
pub fn make_due(at: Str) {
  run_sql("update plant set digest_due_at = {at}::text::timestamptz")
  wait(5s)
}

pub fn flag(chemist: TestClient, taken_at: Str = "2027-03-01T08:00:00Z") -> Int {
  enter(chemist, Entry { taken_at, ph: 10.5 })
}

pub fn ids_in(body: Str) -> List<Int> {
  body.lines().filter_map(line => (try line.strip_prefix("- Sample ")).cut(',').0.to_int())
}

// The samples in each of the mails that this person got.
pub fn mailed(since: Checkpoint, name: Str) -> List<List<Int>> {
  since.outgoing_calls("MAIL {name}@example.com").map(call => ids_in(last_as_reply([call]).body))
}

// No digest is due, and no mail is waiting.
pub fn is_caught_up() -> Bool {
  test_db.rows("select id from plant where digest_due_at <= now() union select id from st_jobs")
    .is_empty()
}
