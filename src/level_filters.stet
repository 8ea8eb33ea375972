// A level is stored as text, so a filter could ask for one that doesn't exist, or put levels in
// alphabetical order. Either would leave out samples without warning, so they're refused.
import error
import filters { Filter, Operand, Value }
import ./chemistry { Level }

table LevelField | values: Literal {
  ratio_level    | `"low", "within", "high" or "undefined"`
  ph_level       | `"low", "within" or "high"`
}

fn LevelField.can_be(self, value: Value) -> Bool {
  :text(name) = value else return false
  level = Level.from_name(name) else return false
  level is not :undefined or self is :ratio_level
}

// Fails if the operand is a level, and the way that it's used isn't allowed for that one.
fn check_use(operand: Operand, is_allowed: fn(LevelField) -> Bool) {
  :field(name) = operand else return
  field = LevelField.from_name(name.text) else return
  if not is_allowed(field) {
    refusal = error.bad_request("it can only be compared by =, != or in, with {field.values}")
    fail error.with_field(refusal, field.name)
  }
}

// Fails with a 400 that lists the field's values. In a Filter, `a != b` is `not a = b`.
pub fn check(filter: Filter) {
  match filter {
    :all_of(parts) | :any_of(parts) | :none_of(parts) => for part in parts { check(part) }
    :compare(left, comparison, right) => for (operand, other) in [(left, right), (right, left)] {
      check_use(operand, field => comparison is :equal and other is :value(it) and field.can_be(it))
    }
    :one_of(operand, values) => check_use(operand, field => values.all(it => field.can_be(it)))
    :is_null(operand) => check_use(operand, _ => false)
    :exists(name, inner) => {
      check_use(:field(name), _ => false)
      check(inner)
    }
  }
}
