// Tells a new sample from a retry. A request with an idempotency key leaves two records, since
// neither would do alone:
// - The sample keeps a hash of the chemist, the key and the values. It recognizes a retry however
//   late that comes. But other values give another hash, so it can't tell that a key was reused.
// - The library holds the key, whatever the values, which is how a reuse is refused. But it forgets
//   the key after a day.
import error
import json { Json }
import sha256
import server/db { Tx }
import server/http
import server/repeats
import ./access { Chemist }

type KeyText = Text where not it.is_empty(), "can't be empty"
pub type KeyHeader { idempotency_key: KeyText? }
pub KeyHeader is http.Header { null_is_none = false }

pub type RequestHash = [u8; 32]

// A test has one of these written out, since a change would make earlier requests count as new.
pub fn hash_request<T: Json>(account: Int, key: Str, values: T) -> RequestHash {
  sha256.sha256("{account} {json.quote(key)} {json.encode(values)}")
}

// A request with no key has no hash. One whose key was already held mustn't store anything. One
// that may store can still be a retry, from over a day ago.
pub type Attempt { pub readonly hash: RequestHash?, pub readonly may_store: Bool }

// Holds the request's key for a day, if it has one that's free. Call it before any write.
pub fn begin<T: Json>(
  chemist: Chemist,
  edit tx: Tx,
  request: http.Request,
  header: KeyHeader,
  values: T,
) -> Attempt {
  key = header.idempotency_key else return Attempt { hash: none, may_store: true }
  held = tx.once(repeats.key(request, "{chemist.id}", key, compared: values), _ => true)
  may_store = match held {
    :first(_) => true
    :repeat(_) | :different => false
    :running => fail repeats.still_running()
  }

  Attempt { hash: hash_request(chemist.id, key, values), may_store }
}

pub fn key_reused() -> error.Error {
  error.new_with_cause(409, "That key was for another sample.", :key_conflict, code: "key_reused")
}
