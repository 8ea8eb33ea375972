// A search can hold a connection to the database for many seconds, so searches take turns. That
// leaves connections for entering samples, for the daily mail and for other people's searches.
import error
import serving
import server/db { Tx }
import server/http { SignedIn }
import server/marks
import server/slots
import ./access { Viewer }

// Both are for one copy of the server, which has 16 connections unless SQL_POOL is set.
const max_running = 8
const max_running_per_account = 4

const max_wait = 20s

// With a time limit of its own, a route's waiting requests don't count towards the server's limit
// on requests at once.
pub const route_options = http.Options { time_limit: 30s }

type Search<R> = readonly fn(
  Viewer,
  edit Tx,
) -> R fails error.Error allowing serving.Reads and marks.Markup and restricted

// Waits for a turn, and only then takes a connection. The account is read after the wait, since it
// may have been removed by then.
pub fn in_turn<R: Owned>(caller: SignedIn<Text>, search: Search<R>) -> R {
  in_slot("searches of {caller.id}", max_running_per_account, () => {
    in_slot("searches", max_running, () => {
      db.snapshot(tx => search(Viewer.admit(copy caller, (), edit tx), edit tx))
    })
  })
}

fn in_slot<R>(key: Str, count: Int, work: fn() -> R fails error.Error) -> R {
  slots.run_when_free(key, () => count, max_wait, work) else fail error.new(429, code: "busy")
}
