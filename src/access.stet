// Who is calling, and which rows they may reach. A statement takes each table from one of these
// functions, so a handler can't forget whose rows it may use.
import error
import json { Json }
import keys
import sql { Row }
import time { Date }
import server/auth
import server/db { Tx }
import server/http { SignedIn, Staff }
import server/row_ids
import server/tables
import server/verbs

// ## Callers

// In order of rank, since the library knows a role by its number.
pub type Role = chemist | corporate | admin
pub Role is Json
pub Role is Row

// The library's "staff" is the admin, and not the corporate staff.
pub type Admin = Staff<Text>

// A migration adds this account.
const admin_id: Str = "1"

data Identity is Row { id: Int, role: Role, plant: Text? }

// The admin's token is a setting. Every other is stored, as its hash.
pub fn sign_in(request: http.SignInRequest, admin_token: keys.Key) -> auth.SignIn<Text> {
  proof = auth.verify_key("ADMIN_TOKEN", request.bearer(), admin_token) catch e {
    return auth.key_unavailable(e)
  }

  if proof is not none {
    return auth.by_proof_lookup(proof, _ => :found(copy admin_id, Int(Role.admin)))
  }

  auth.by_hash(request.bearer(), hash => {
    found = Accounts.whole().find_by_token<Identity>("token_hash", hash) else return :unknown
    :found("{found.id}", Int(found.role))
  })
}

// This reads the account in the request's own transaction, since it may have just been removed.
fn identify(edit tx: Tx, caller: SignedIn<Text>) -> Identity {
  tx.one<Identity>("select * from {current_accounts()} where id = {caller.id}::int8")
    else fail error.new(401)
}

type Reach = one_plant(Text) | every_plant

fn Identity.reach(self) -> Reach {
  match @role {
    :chemist => :one_plant(@plant else panic("a constraint gives each chemist a plant"))
    :corporate | :admin => :every_plant
  }
}

// Anyone who is signed in, with the plants that they may see.
pub check Viewer { owner: auth.Owner, reach: Reach }

pub Viewer is verbs.Caller<Text> {
  checks = ["has an account"]

  fn admit(take by: SignedIn<Text>, _given: (), edit tx: Tx) -> Viewer {
    // A chemist reaches just their account's plant, and anyone else reaches them all.
    claim if succeeds {
      any identify(_, caller) returned account {
        caller.id == by.id and match result.reach {
          :one_plant(plant) => account.role is :chemist and account.plant == some(plant)
          :every_plant => account.role is not :chemist
        }
      }
    }

    Viewer { owner: by.owner(), reach: identify(edit tx, by).reach() }
  }
}

pub fn Viewer.sees_every_plant(self) -> Bool {
  claim result == (@reach is not :one_plant(_))

  @reach is :every_plant
}

// Only a chemist has one.
pub fn Viewer.own_plant(self) -> Text? {
  if @reach is :one_plant(plant) { plant } else { none }
}

// A statement is only given rows that pass this. Replies test it again on what comes back, since a
// proof can't see what the database does.
pub fn Viewer.may_see(self, plant: Str) -> Bool {
  claim if @reach is :one_plant(own) { result == (plant == own) } else { result }

  match @reach {
    :one_plant(own) => plant == own
    :every_plant => true
  }
}

// A plant's chemist. Nobody else enters samples.
pub check Chemist { pub readonly id: Int, pub readonly plant: Text }

pub Chemist is verbs.Caller<Text> {
  checks = ["is a chemist"]

  fn admit(take by: SignedIn<Text>, _given: (), edit tx: Tx) -> Chemist {
    claim if succeeds {
      any identify(_, caller) returned account {
        caller.id == by.id
          and account.role is :chemist
          and account.id == result.id
          and account.plant == some(result.plant)
      }
    }

    identity = identify(edit tx, by)
    :one_plant(plant) = identity.reach() else fail error.forbidden("Only a chemist may do this.")
    Chemist { id: identity.id, plant }
  }
}

// One of the corporate staff, or the admin. Nobody else changes bands.
pub check Corporate { pub readonly id: Int, pub readonly viewer: Viewer }

pub Corporate is verbs.Caller<Text> {
  checks = ["isn't a chemist"]

  fn admit(take by: SignedIn<Text>, _given: (), edit tx: Tx) -> Corporate {
    claim if succeeds {
      any identify(_, caller) returned account {
        caller.id == by.id and account.role is not :chemist and account.id == result.id
      }
    }

    identity = identify(edit tx, by)
    :every_plant = identity.reach() else fail error.forbidden("A chemist may not do this.")
    Corporate { id: identity.id, viewer: Viewer { owner: by.owner(), reach: :every_plant } }
  }
}

// ## Accounts

pub type Accounts {}

Accounts is tables.Shared {
  name = "account"
  fixed = ["role", "plant"]
}

pub Accounts is row_ids.Table {
  Key = Int
  fn column() -> row_ids.Column { Accounts.whole().ids_in("id") }
}

fn current_accounts() -> sql.Writable<Accounts, sql.Everyone> {
  Accounts.rows().where("removed_at is null")
}

// This leaves out the admin's own, which can't be removed or given a second token.
pub fn accounts_for_admin(_: Admin) -> sql.Writable<Accounts, sql.Everyone> {
  current_accounts().where("role <> 'admin'")
}

// ## Plants

pub type Plants {}

Plants is tables.Shared {
  name = "plant"
  fixed = ["time_zone"]
}

pub Plants is row_ids.Table {
  fn column() -> row_ids.Column { Plants.whole().ids_in("id") }
}

pub fn plants_for_admin(_: Admin) -> sql.Writable<Plants, sql.Everyone> { Plants.rows() }

pub fn visible_plants(viewer: Viewer) -> sql.Rows<Plants> {
  match viewer.reach {
    :one_plant(plant) => Plants.rows().where("id = {plant}").read_only()
    :every_plant => Plants.rows().read_only()
  }
}

pub fn own_plant(chemist: Chemist) -> sql.Rows<Plants> {
  Plants.rows().where("id = {chemist.plant}").read_only()
}

// ## Tables of bands

pub type BandTables {}

BandTables is tables.Shared {
  name = "band_table"
  fixed = ["id", "plant", "effective_from", "reason", "brackets", "set_by", "set_at"]
}

pub BandTables is row_ids.Table {
  Key = Int
  fn column() -> row_ids.Column { BandTables.whole().ids_in("id") }
}

fn band_tables_at(plant: Str) -> sql.Writable<BandTables, sql.Everyone> {
  BandTables.rows().restrict_to("plant = {plant}")
}

// Another plant gets 404, as if it didn't exist.
pub fn visible_band_tables(viewer: Viewer, plant: Str) -> sql.Rows<BandTables> {
  claim succeeds == viewer.may_see(plant)
  claim if succeeds {
    any band_tables_at(asked) returned rows {
      asked == plant and identical(result, rows.read_only())
    }
  }

  if not viewer.may_see(plant) { fail error.not_found() }
  band_tables_at(plant).read_only()
}

pub fn own_band_tables(chemist: Chemist) -> sql.Rows<BandTables> {
  band_tables_at(chemist.plant).read_only()
}

pub fn band_tables_to_change(_: Corporate, plant: Str) -> sql.Writable<BandTables, sql.Everyone> {
  band_tables_at(plant)
}

// ## Samples

pub type Samples {}

Samples is tables.Shared {
  name = "sample"

  // All but `digest_date`. The database refuses such an update too, but only once it's sent.
  fixed = [
    "id", "plant", "boiler", "taken_at", "date", "entered_by",
    "sodium_ug_l", "phosphate_ug_l", "ph", "pressure_kpa",
    "ratio_min", "ratio_max", "ph_min", "ph_max", "ratio_level", "ph_level", "out_of_band",
    "request_hash", "band_table",
  ]
}

pub Samples is row_ids.Table {
  Key = Int
  fn column() -> row_ids.Column { Samples.whole().ids_in("id") }
}

fn samples_at(plant: Str) -> sql.Writable<Samples, sql.Everyone> {
  Samples.rows().restrict_to("plant = {plant}")
}

// Every reply that shows or counts samples starts from these rows.
pub fn visible_samples(viewer: Viewer) -> sql.Rows<Samples> {
  claim if viewer.reach is :one_plant(own) {
    any samples_at(plant) returned rows { plant == own and identical(result, rows.read_only()) }
  }

  match viewer.reach {
    :one_plant(plant) => samples_at(plant).read_only()
    :every_plant => Samples.rows().read_only()
  }
}

pub fn own_samples(chemist: Chemist) -> sql.Writable<Samples, sql.Everyone> {
  samples_at(chemist.plant)
}

pub fn entered_by(chemist: Chemist) -> sql.Rows<Samples> {
  samples_at(chemist.plant).where("entered_by = {chemist.id}").read_only()
}

// ## Saved searches

pub type Searches {}

Searches is tables.OfMember {
  name = "search"
  member_column = "account_id"
}

pub Searches is row_ids.Table {
  Key = Int
  fn column() -> row_ids.Column { Searches.whole().ids_in("id") }
}

pub fn own_searches(viewer: Viewer) -> sql.Writable<Searches> { Searches.writable(viewer.owner) }

// ## The daily digest
// It has no caller, so package.stet lets only the mail's own modules use these.

pub type Digests {}

Digests is tables.Shared {
  name = "digest"
  fixed = ["plant", "date"]
}

pub fn digests_of(plant: Str) -> sql.Writable<Digests, sql.Everyone> {
  Digests.rows().restrict_to("plant = {plant}")
}

pub fn plants_for_digest() -> sql.Writable<Plants, sql.Everyone> { Plants.rows() }

pub fn plant_for_digest(plant: Str) -> sql.Writable<Plants, sql.Everyone> {
  Plants.rows().where("id = {plant}")
}

pub fn chemists_for_digest(plant: Str) -> sql.Rows<Accounts> {
  current_accounts().where("role = 'chemist' and plant = {plant}").read_only()
}

fn flagged_at(plant: Str) -> sql.Writable<Samples, sql.Everyone> {
  samples_at(plant).where("out_of_band")
}

pub fn flagged_for_digest(plant: Str) -> sql.Rows<Samples> { flagged_at(plant).read_only() }

// This is the only change that the digest can make to samples. Earlier dates are included, for
// samples that were entered late or that an outage held up.
pub fn mark_for_digest(plant: Str, date: Date) -> sql.Statement {
  "update {flagged_at(plant)} set digest_date = {date} where digest_date is null and date <= {date}"
}
