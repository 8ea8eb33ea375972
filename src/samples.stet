// A chemist enters a sample, and it's judged as it's stored.
import error
import format { Flat }
import json { Json }
import sql { Row }
import time { Date }
import server/db { Tx }
import server/http { Created }
import server/row
import server/row_ids { Id }
import server/verbs { Verbs }
import ./access { Chemist, Samples, Viewer }
import ./bands { InForce }
import ./chemistry { Band, Level, Reading, Thousandths, Verdict }
import ./label { Label }
import ./plants { Plant }
import ./retries { Attempt, KeyHeader, RequestHash }
import ./times

pub fn add_routes(edit router: http.Router<Text>) {
  // The library would compare a retry's bytes, so the handler looks at the key itself.
  router.change("POST /samples", add_sample, key: :ignored)
  router.query("GET /samples/:id", show_sample)
}

pub data Sample is Row {
  id: Id<Samples>,
  plant: Text,
  boiler: Text,
  taken_at: Moment,
  date: Date,  // at the plant
  entered_by: Int,
  reading: Reading,
  band_table: Int,  // the id of the table that judged it, or 0 for the stand-ins
  verdict: Verdict,
}

// A sample as a client sees it. It's flat, so that its fields have the names that filters use.
pub type SampleView {
  id: Id<Samples>,
  pub readonly plant: Text,
  boiler: Text,
  taken_at: Moment,
  date: Date,
  entered_by: Int,
  reading: Flat<Reading>,
  ratio: Thousandths?,
  band_table: Int,
  band: Flat<Band>,
  ratio_level: Level,
  ph_level: Level,
  out_of_band: Bool,
}

pub SampleView is Json { writes_null = true }
pub SampleView is row_ids.Searchable

// The verdict is the stored one, which today's brackets may not agree with.
spec fn shows(view: SampleView, sample: Sample) -> Bool {
  view.id == sample.id
    and view.plant == sample.plant
    and view.boiler == sample.boiler
    and view.taken_at == sample.taken_at
    and view.date == sample.date
    and view.entered_by == sample.entered_by
    and view.reading.value == sample.reading
    and view.ratio == sample.reading.shown_ratio()
    and view.band_table == sample.band_table
    and view.band.value == sample.verdict.band
    and view.ratio_level == sample.verdict.ratio_level
    and view.ph_level == sample.verdict.ph_level
    and view.out_of_band == sample.verdict.out_of_band
}

fn Sample.view(self) -> SampleView {
  claim shows(result, self)

  SampleView {
    id: @id,
    plant: @plant,
    boiler: @boiler,
    taken_at: @taken_at,
    date: @date,
    entered_by: @entered_by,
    reading: Flat(@reading),
    ratio: @reading.shown_ratio(),
    band_table: @band_table,
    band: Flat(@verdict.band),
    ratio_level: @verdict.ratio_level,
    ph_level: @verdict.ph_level,
    out_of_band: @verdict.out_of_band,
  }
}

// Other modules can only get a SampleView from here. So if a statement ever returns another plant's
// sample, the request fails and doesn't show it.
pub fn Sample.view_for(self, viewer: Viewer) -> SampleView {
  claim viewer.may_see(result.plant) and shows(result, self)

  if not viewer.may_see(@plant) { panic("a statement returned another plant's sample") }
  @view()
}

data NewSample is Json { boiler: Label, taken_at: Moment, reading: Flat<Reading> }

fn add_sample(
  chemist: Chemist,
  edit tx: Tx,
  request: http.Request,
  new: NewSample,
  header: KeyHeader,
) -> Created<SampleView> {
  // What's stored is what was entered.
  claim before try_to_store(_, _, _, sample, _) {
    sample.boiler == new.boiler
      and sample.taken_at == new.taken_at
      and sample.reading == new.reading.value
  }

  // It's stored once. The reply shows it, or else the sample that this request stored before.
  claim before try_to_store(_, _, _, _, _) { not try_to_store returned true }
  claim if succeeds {
    (any try_to_store(_, _, _, sample, _) returned is_stored {
      is_stored and shows(result.value, sample)
    })
      or (any find_earlier(_, _, _) returned found {
        found is some(earlier) and shows(result.value, earlier)
      })
  }

  claim if succeeds { result.value.plant == chemist.plant }

  times.check_taken_at(new.taken_at, Clock.now())
  attempt = retries.begin(chemist, edit tx, request, header, new)
  Created(store_or_find(chemist, edit tx, new, attempt).view())
}

// Returns the new sample, or the one that this request stored before. It stores before it looks, so
// a new sample needs no lookup. This and `judge_and_store` are inline for `add_sample`'s claims.
inline fn store_or_find(chemist: Chemist, edit tx: Tx, new: NewSample, attempt: Attempt) -> Sample {
  // If the store fails and no sample has the hash, it's the new id that was taken. Only then does
  // this go round, to draw another.
  loop {
    if attempt.may_store and judge_and_store(chemist, edit tx, new, attempt.hash) is some(sample) {
      return sample
    }

    if find_earlier(chemist, edit tx, attempt.hash) is some(earlier) { return earlier }
    if not attempt.may_store { fail retries.key_reused() }
  }
}

// Returns none if `try_to_store` stored nothing.
inline fn judge_and_store(
  chemist: Chemist,
  edit tx: Tx,
  new: NewSample,
  request_hash: RequestHash?,
) -> Sample? {
  plant = row.required(tx.one<Plant>("select * from {access.own_plant(chemist)}"))
  in_force = bands.in_force(chemist, edit tx, new.taken_at)
  sample = Sample {
    id: new_id(),
    plant: chemist.plant,
    boiler: new.boiler,
    taken_at: new.taken_at,
    date: plant.date_at(new.taken_at),
    entered_by: chemist.id,
    reading: new.reading.value,
    band_table: in_force.band_table,
    verdict: chemistry.judge(in_force.brackets, new.reading.value),
  }

  if try_to_store(chemist, edit tx, in_force, sample, request_hash) { sample } else { none }
}

// The millisecond of entry, and then three random digits. A series would let a chemist count other
// plants' samples by its gaps. These are exact as JavaScript's numbers until the year 2255.
fn new_id() -> Id<Samples> {
  Id<Samples>(Int(Clock.now().ms()) * 1_000 + Random.below(1_000))
}

data NewRow is Row { sample: Sample, request_hash: RequestHash? }

// Every sample is added here. Returns false, and stores nothing, if the id or the hash is taken.
fn try_to_store(
  chemist: Chemist,
  edit tx: Tx,
  in_force: InForce,
  sample: Sample,
  request_hash: RequestHash?,
) -> Bool {
  proved require in_force.plant == sample.plant and in_force.at == sample.taken_at
  proved require sample.band_table == in_force.band_table
  proved require sample.verdict == chemistry.judge(in_force.brackets, sample.reading)
  proved require sample.plant == chemist.plant and sample.entered_by == chemist.id
  claim before Tx.insert_all<Samples, sql.Everyone, NewRow>(_, _, items, _) {
    items.size == 1 and items[0].sample == sample
  }

  // Postgres prices `insert_all` as a scan of the table, though it runs none. With millions of
  // samples it would compile the statement each time, which takes far longer than running it.
  tx.execute("set local jit = off")
  added = NewRow { sample, request_hash }
  tx.insert_all(access.own_samples(chemist), [added], on_conflict: "do nothing") == 1
}

fn find_earlier(chemist: Chemist, edit tx: Tx, request_hash: RequestHash?) -> Sample? {
  hash = try request_hash
  earlier =
    try tx.one<Sample>("select * from {access.entered_by(chemist)} where request_hash = {hash}")

  if earlier.plant != chemist.plant { panic("a statement returned another plant's sample") }
  earlier
}

// Another plant's sample gets 404, as if it didn't exist.
fn show_sample(viewer: Viewer, edit tx: Tx, id: Id<Samples>) -> SampleView {
  claim if succeeds { viewer.may_see(result.plant) }

  error.found(tx.find<Sample>(access.visible_samples(viewer), id)).view_for(viewer)
}
