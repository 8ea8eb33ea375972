// What other brackets would make of a plant's stored samples. A trial changes nothing.
import json { Json }
import sql { Row }
import server/db { Tx }
import server/db_query { Query }
import server/http { SignedIn }
import server/row_ids { Id }
import server/verbs { Verbs }
import ./access { Plants, Viewer }
import ./bands
import ./chemistry { Brackets, Proposal, Reading, phosphate_mg_per_mole, sodium_mg_per_mole }
import ./parameters
import ./plants
import ./queries
import ./turns

pub fn add_routes(edit router: http.Router<Text>) {
  router.with(turns.route_options, group => group.read("POST /plants/:id/bands/trial", run_trial))
}

data Trial is Json { brackets: Proposal, filter: Text? }
pub data Effect is Json, Row { samples: Int, newly_flagged: Int, newly_cleared: Int }

fn run_trial(
  caller: SignedIn<Text>,
  request: http.Request,
  id: Id<Plants>,
  trial: Trial,
) -> Effect {
  parameters.check_route(request, [])
  turns.in_turn(caller, (viewer, tx) => {
    plant = plants.find(viewer, edit tx, id).id.value
    brackets = bands.check_brackets(trial.brackets)
    count(viewer, edit tx, plant, queries.build(viewer, trial.filter else "").query, brackets)
  })
}

data Tried is Row { plant: Text, reading: Reading, out_of_band: Bool }
data PlantEffect is Row { plant: Text, effect: Effect }

// A plant may have millions of samples, so the database judges them. This is `chemistry.judge`'s
// flag again, and a test compares the two. The ratio's limits are in hundredths.
pub fn count(viewer: Viewer, edit tx: Tx, plant: Str, query: Query, brackets: Brackets) -> Effect {
  claim if succeeds and result.samples != 0 {
    any Tx.all<PlantEffect>(_, _) returned found {
      found.size == 1 and viewer.may_see(found[0].plant) and result == found[0].effect
    }
  }

  starts = brackets.map(each => Int(each.from_kpa))
  ratio_mins = brackets.map(each => Int(each.band.ratio_min.units))
  ratio_maxes = brackets.map(each => Int(each.band.ratio_max.units))
  ph_mins = brackets.map(each => each.band.ph_min)
  ph_maxes = brackets.map(each => each.band.ph_max)
  found = tx.all<PlantEffect>("""
    select plant, count(*) as samples,
      count(*) filter (where not out_of_band and not passes) as newly_flagged,
      count(*) filter (where out_of_band and passes) as newly_cleared
    from (
      select plant, out_of_band,
        phosphate_ug_l > 0
          and 100 * sodium_ug_l * {phosphate_mg_per_mole}
            between ({ratio_mins}::int8[])[bracket] * phosphate_ug_l * {sodium_mg_per_mole}
            and ({ratio_maxes}::int8[])[bracket] * phosphate_ug_l * {sodium_mg_per_mole}
          and ph between ({ph_mins}::numeric[])[bracket] and ({ph_maxes}::numeric[])[bracket]
          as passes
      from (
        select *, width_bucket(pressure_kpa, {starts}::int8[]) as bracket
        from {query.rows<Tried>()} where plant = {plant}) placed) judged
    group by plant
    """)

  // Like any count, this fails if the database has included another plant's samples.
  match found {
    [] => Effect { samples: 0, newly_flagged: 0, newly_cleared: 0 }
    [only] if viewer.may_see(only.plant) => only.effect
    else => panic("a statement counted another plant's samples")
  }
}
