// Reads a filter, and refuses the uses of a field that the library would take, but that would leave
// out samples without warning.
import error
import filters { Comparison, Filter, Operand, Value }
import ./chemistry { Level }
import ./fields { Field }

// A filter that breaks several rules gets the 400 for the one that's first here, so clients see
// this order. If it breaks that rule twice, the 400 is for the leftmost.
type Rule = ratio | level | date

data Mistake { rule: Rule, field: Field }

// Fails with a 400 if the text can't be read, or else if it breaks a rule. It may be blank.
pub fn parse(text: Str) -> Filter {
  if text.is_blank() { return filters.everything() }
  filter = filters.parse(text)
  if first_mistake(filter) is some(first) {
    fail error.with_field(error.bad_request("{first.advice()}"), first.field.name)
  }

  filter
}

fn Mistake.advice(self) -> Literal {
  match @rule {
    :ratio => "it can only be compared by <, <=, > or >=, with a number or a numeric field"
    :level if @field is :ratio_level =>
      `it can only be compared by =, != or in, with "low", "within", "high" or "undefined"`
    :level => `it can only be compared by =, != or in, with "low", "within" or "high"`
    :date =>
      "it can't be compared with a time. Compare it with a plain date, or use taken_at instead"
  }
}

// ## Finding each use of a field

// A comparison is as it was written, whichever side the field is on. `a != b` is `not a = b`.
type Use = compared(Comparison, read Operand) | in_list([Value]) | tested_for_null | as_relation

fn first_mistake(filter: Filter) -> Mistake? {
  match filter {
    :all_of(parts) | :any_of(parts) | :none_of(parts) => {
      var first: Mistake? = none
      for part in parts { first = first_of(first, first_mistake(part)) }
      first
    }
    :compare(left, how, right) =>
      first_of(mistake_in(left, :compared(how, right)), mistake_in(right, :compared(how, left)))
    :one_of(operand, values) => mistake_in(operand, :in_list(values))
    :is_null(operand) => mistake_in(operand, :tested_for_null)
    :exists(name, inner) => first_of(mistake_in(:field(name), :as_relation), first_mistake(inner))
  }
}

// This goes by their rules, and then from left to right.
fn first_of(left: Mistake?, right: Mistake?) -> Mistake? {
  on_left = left else return right
  on_right = right else return left
  if Int(on_right.rule) < Int(on_left.rule) { right } else { left }
}

// The library refuses an unknown field later.
fn mistake_in(operand: Operand, use: Use) -> Mistake? {
  :field(name) = operand else return none
  field = Field.from_name(name.text) else return none
  (rule, is_allowed) = match field {
    :ratio => (Rule.ratio, is_number(operand) and use.suits_ratio())
    :ratio_level | :ph_level => (Rule.level, use.suits_level(field))
    _ if field.kind is :date => (Rule.date, use.suits_date())
    else => return none
  }

  if is_allowed { none } else { Mistake { rule, field } }
}

// ## The rules

// A filter may only ask which side of a number a ratio is on. The exact fraction is hardly ever the
// number that a reply shows, so `=` would miss it.
fn Use.suits_ratio(self) -> Bool {
  self is :compared(:less | :at_most | :greater | :at_least, other) and is_number(other)
}

// A name such as `^ph` is of an outer row, and not of the sample.
fn is_number(operand: Operand) -> Bool {
  match operand {
    :value(value) => value is :int(_) | :decimal(_)
    :field(name) =>
      name.levels_up == 0 and Field.from_name(name.text)?.kind is some(:int | :decimal)
  }
}

// A level is stored as text, so a filter could ask for one that doesn't exist, or put levels in
// alphabetical order.
fn Use.suits_level(self, field: Field) -> Bool {
  match self {
    :compared(:equal, :value(value)) => is_level_of(field, value)
    :in_list(values) => values.all(value => is_level_of(field, value))
    else => false
  }
}

fn is_level_of(field: Field, value: Value) -> Bool {
  :text(name) = value else return false
  level = Level.from_name(name) else return false
  level is not :undefined or field is :ratio_level
}

// A sample's date is its plant's, but the library compares a date with a time as midnight UTC.
fn Use.suits_date(self) -> Bool {
  match self {
    :compared(_, other) => not is_time(other)
    :in_list(values) => not values.any(value => value is :time(_))
    :tested_for_null | :as_relation => true
  }
}

fn is_time(operand: Operand) -> Bool {
  match operand {
    :value(value) => value is :time(_)
    :field(name) => Field.from_name(name.text)?.kind is some(:time)
  }
}
