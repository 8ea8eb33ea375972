// The fields that a search can filter and sort samples by.
import decimal { Unbounded }
import filters { Value }
import sql { Row }
import server/db_query { Kind }
import ./access { Samples, Viewer }
import ./chemistry { phosphate_mg_per_mole, sodium_mg_per_mole }
import ./ratio_keys
import ./samples { Sample }

pub data Searched is Row { sample: Sample, ratio: Text? }

pub table Field  | column: sql.ColumnOf<Searched> | kind: Kind {
  id             | "id"                           | :int
  plant          | "plant"                        | :text
  boiler         | "boiler"                       | :text
  taken_at       | "taken_at"                     | :time
  date           | "date"                         | :date
  entered_by     | "entered_by"                   | :int
  sodium_ug_l    | "sodium_ug_l"                  | :int
  phosphate_ug_l | "phosphate_ug_l"               | :int
  ph             | "ph"                           | :decimal
  pressure_kpa   | "pressure_kpa"                 | :int
  ratio          | "ratio"                        | :decimal
  band_table     | "band_table"                   | :int
  ratio_min      | "ratio_min"                    | :decimal
  ratio_max      | "ratio_max"                    | :decimal
  ph_min         | "ph_min"                       | :decimal
  ph_max         | "ph_max"                       | :decimal
  ratio_level    | "ratio_level"                  | :text
  ph_level       | "ph_level"                     | :text
  out_of_band    | "out_of_band"                  | :bool
}

// The ratio isn't stored, so it's the same for a sample of any age, and a query that doesn't use it
// doesn't work it out. This is its key, as in ratio_keys.stet. With `/` in place of `div`, Postgres
// would choose how many places to keep, and equal ratios might not tie.
fn with_ratios(rows: sql.Rows<Samples>) -> sql.Rows<Searched> {
  """
    select *, 1e-18 * div(
      1e18 * (sodium_ug_l * {phosphate_mg_per_mole}),
      nullif(phosphate_ug_l, 0) * {sodium_mg_per_mole}) as ratio
    from {rows}
    """
}

fn ratio_key(value: Value) -> Value {
  match value {
    :int(whole) => :decimal(ratio_keys.key_for(Unbounded.of_int(whole)))
    :decimal(number) => :decimal(ratio_keys.key_for(number))
    else => panic("filter_checks.parse refuses anything else")
  }
}

fn Field.for_query(self) -> db_query.FieldOf<Searched> {
  plain = db_query.column(@column, @kind)
  if self is :ratio { plain.compared_by(plain, ratio_key) } else { plain }
}

pub fn sample_table(viewer: Viewer) -> db_query.Table {
  claim before db_query.table<Searched>(rows, _, _, _, _) {
    any access.visible_samples(asker) returned visible {
      identical(asker, viewer) and identical(rows, with_ratios(visible))
    }
  }

  db_query.table(
    with_ratios(access.visible_samples(viewer)),
    fields: Field.all.map(field => field.for_query()),
    rule: filters.everything(),  // The rows are already only the viewer's.
  )
}
