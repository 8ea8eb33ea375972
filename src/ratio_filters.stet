// A filter may only ask which side of a number a ratio is on. The exact fraction is hardly ever the
// number that a reply shows, so `=` would leave out samples without warning.
import error
import filters { Filter, Operand }

const numeric_fields: [Str; 12] = [
  "id", "entered_by", "sodium_ug_l", "phosphate_ug_l", "ph", "pressure_kpa", "ratio", "band_table",
  "ratio_min", "ratio_max", "ph_min", "ph_max",
]

fn is_number(operand: Operand) -> Bool {
  match operand {
    :value(value) => value is :int(_) | :decimal(_)
    :field(name) => name.levels_up == 0 and numeric_fields.has(name.text)
  }
}

fn is_ratio(operand: Operand) -> Bool { operand is :field(name) and name.text == "ratio" }

fn misuses_ratio(filter: Filter) -> Bool {
  match filter {
    :all_of(parts) | :any_of(parts) | :none_of(parts) => parts.any(part => misuses_ratio(part))
    :compare(left, :less | :at_most | :greater | :at_least, right)
      if is_number(left) and is_number(right) => false
    :compare(left, _, right) => is_ratio(left) or is_ratio(right)
    :one_of(operand, _) | :is_null(operand) => is_ratio(operand)
    :exists(name, inner) => is_ratio(:field(name)) or misuses_ratio(inner)
  }
}

pub fn check(filter: Filter) {
  if misuses_ratio(filter) {
    refusal = error.bad_request(
      "it can only be compared by <, <=, > or >=, with a number or a numeric field"
    )
    fail error.with_field(refusal, "ratio")
  }
}
