// A sample's `date` is its plant's, but the library compares a date with a time as midnight UTC.
// That would leave out a day's samples without warning, so it's refused.
import error
import filters { Filter, Operand }

fn is_field(operand: Operand, wanted: Str) -> Bool {
  operand is :field(name) and name.text == wanted
}

fn is_time(operand: Operand) -> Bool {
  operand is :value(:time(_)) or is_field(operand, "taken_at")
}

fn misuses_date(filter: Filter) -> Bool {
  match filter {
    :all_of(parts) | :any_of(parts) | :none_of(parts) => parts.any(part => misuses_date(part))
    :compare(left, _, right) =>
      (is_field(left, "date") and is_time(right)) or (is_time(left) and is_field(right, "date"))
    :one_of(operand, values) => is_field(operand, "date") and values.any(it => it is :time(_))
    :is_null(_) => false
    :exists(_, inner) => misuses_date(inner)
  }
}

pub fn check(filter: Filter) {
  if misuses_date(filter) {
    refusal = error.bad_request(
      "it can't be compared with a time. Compare it with a plain date, or use taken_at instead"
    )
    fail error.with_field(refusal, "date")
  }
}
