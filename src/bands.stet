// Each plant's tables of bands, which corporate staff set, and which of them is in force when.
import error
import json { Json }
import sql { Row }
import server/db { Page, Tx }
import server/http { Created }
import server/owned
import server/row
import server/row_ids { Id }
import server/verbs { Verbs }
import ./access { BandTables, Chemist, Corporate, Plants, Viewer }
import ./chemistry { Brackets, Proposal }
import ./label { Label }
import ./parameters
import ./plants
import ./times

pub fn add_routes(edit router: http.Router<Text>) {
  router.query("GET /bands", show_brackets)
  router.query("GET /plants/:id/bands", list_tables)
  router.with_errors(with_taken_at, group => group.change("POST /plants/:id/bands", set_table))
  router.change("DELETE /plants/:id/bands/:table", remove_table)
}

data BandTable is Json, Row {
  id: Id<BandTables>,
  effective_from: Moment,
  reason: Text,
  brackets: json.AsText<Brackets>,
  set_by: Int,
  set_at: Moment,
}

// The latest of these tables to have started. With none, the stand-ins are in force.
fn table_at(edit tx: Tx, tables: sql.Rows<BandTables>, at: Moment) -> BandTable? {
  tx.one<BandTable>(
    "select * from {tables} where effective_from <= {at} order by effective_from desc limit 1"
  )
}

// What was in force at a plant at one moment. `band_table` is 0 for the stand-ins.
pub check InForce {
  pub readonly plant: Text,
  pub readonly at: Moment,
  pub readonly band_table: Int,
  pub readonly brackets: Brackets,
}

// Transactions are serializable, so this stays true until `tx` commits.
pub fn in_force(chemist: Chemist, edit tx: Tx, at: Moment) -> InForce {
  claim before access.band_tables_at(plant) { plant == chemist.plant }
  claim if succeeds {
    result.plant == chemist.plant and result.at == at and any table_at(_, _, asked) returned found {
      asked == at and match found {
        some(stored) =>
          result.band_table == stored.id.value and result.brackets == stored.brackets.value
        none => result.band_table == 0 and result.brackets == chemistry.stand_ins
      }
    }
  }

  plant = chemist.plant
  found = table_at(edit tx, access.own_band_tables(chemist), at)
    else return InForce { plant, at, band_table: 0, brackets: chemistry.stand_ins }
  InForce { plant, at, band_table: found.id.value, brackets: found.brackets.value }
}

data Wanted is http.Query { plant: Text?, at: Moment? }

fn show_brackets(viewer: Viewer, edit tx: Tx, request: http.Request, wanted: Wanted) -> Brackets {
  parameters.check_route(request, ["plant", "at"])
  named = wanted.plant else viewer.own_plant() else return chemistry.stand_ins
  plant = plants.find(viewer, edit tx, Id<Plants>(named)).id.value
  found = table_at(edit tx, access.visible_band_tables(viewer, plant), wanted.at else Clock.now())
    else return chemistry.stand_ins
  found.brackets.value
}

fn list_tables(
  viewer: Viewer,
  edit tx: Tx,
  id: Id<Plants>,
  paging: owned.Wanted<100>,
) -> Page<BandTable> {
  plant = plants.find(viewer, edit tx, id).id.value
  tx.page<BandTable>(access.visible_band_tables(viewer, plant), "effective_from", paging.page())
}

// Fails with a 400 that says which bracket is wrong, and why.
pub fn check_brackets(proposal: Proposal) -> Brackets {
  chemistry.accept(proposal) catch e {
    fail error.with_field(error.bad_request("{e.flaw.reason}"), "brackets[{e.at}].{e.flaw.field}")
  }
}

data NewTable is Json { effective_from: Moment, reason: Label, brackets: Proposal }

fn set_table(
  corporate: Corporate,
  edit tx: Tx,
  id: Id<Plants>,
  new: NewTable,
) -> Created<BandTable> {
  plant = plants.find(corporate.viewer, edit tx, id).id.value
  start = new.effective_from
  times.check_effective_from(start)
  brackets = json.AsText(check_brackets(new.brackets))
  tables = access.band_tables_to_change(corporate, plant)
  if tx.one<Int>("select id from {tables} where effective_from = {start}") is not none {
    fail error.conflict("The plant has a table that starts then.", code: "start_taken")
  }

  if latest_sample_under(corporate.viewer, edit tx, plant, start) is some(taken_at) {
    fail sample_in_the_way(taken_at)
  }

  Created(row.required(tx.execute_one<BandTable>("""
    insert into {tables} (plant, effective_from, reason, brackets, set_by, set_at)
    values ({plant}, {start}, {new.reason}, {brackets}, {corporate.id}, {Clock.now()})
    returning *
    """)))
}

// No sample is judged again, so those that a table has judged are just those taken while it's in
// force, and an index finds them by their time.
fn remove_table(corporate: Corporate, edit tx: Tx, id: Id<Plants>, table: Id<BandTables>) {
  tables = access.band_tables_to_change(corporate, id.value)
  start = error.found(tx.find<BandTable>(tables, table)).effective_from
  if latest_sample_under(corporate.viewer, edit tx, id.value, start) is not none {
    fail error.conflict("That table has judged a sample.", code: "table_in_use")
  }

  tx.must_change("delete from {tables} where id = {table}")
}

// When the plant's latest sample was taken, of those from `start` until its next table starts.
fn latest_sample_under(viewer: Viewer, edit tx: Tx, plant: Str, start: Moment) -> Moment? {
  next_start = tx.one<Moment>("""
    select effective_from from {access.visible_band_tables(viewer, plant)}
    where effective_from > {start} order by effective_from limit 1
    """)

  var taken = access.visible_samples(viewer).where("plant = {plant} and taken_at >= {start}")
  if next_start is some(end) { taken = taken.where("taken_at < {end}") }
  tx.one<Moment>("select taken_at from {taken} order by taken_at desc limit 1")
}

fn sample_in_the_way(taken_at: Moment) -> error.Error {
  refusal = error.conflict(
    "The table would be in force for stored samples. The latest was taken at {taken_at}.",
    code: "samples_in_the_way",
  )

  error.with_sentence(refusal, `{taken_at}`, [("taken_at", "{taken_at}")])
}

// Gives that refusal's time in a field too, so that a client needn't pick it out of the message.
fn with_taken_at(_: http.Request, e: error.Error) -> http.Response {
  some((_, [("taken_at", taken_at)])) = e.sentence() else fail e
  body = json.object().put("error", e.public_message()).put("code", e.client_code())
  http.json(e.status, body.put("taken_at", taken_at).finish())
}
