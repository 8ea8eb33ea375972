import server/scenarios { Reply, TestClient }
import ./scenes {
  Settings, post_search, post_trial, put_inside, save_old_search, with_five_mornings,
}

with scenarios

fn count(client: TestClient, filter: Str) -> Reply {
  client.get("/samples/count?filter={filter.percent_encode()}")
}

fn expect_refused(reply: Reply) {
  expect reply.status() == 400 and reply.text_at("field") == "date"
  expect reply.text_at("error").starts_with("date: ")
  expect ["plain date", "taken_at"].all(advice => reply.text_at("error").contains(advice))
}

test "comparing `date` with a time is refused in a list, a count or a trial, and isn't saved" {
  with_five_mornings(ann => {
    for filter in [
      "date >= 2026-03-01T00:00:00-06:00",
      "2026-03-01T00:00:00Z <= date",
      "date in (2026-03-02, 2026-03-01T00:00:00-06:00)",
      "out_of_band or not (date < taken_at)",
    ] {
      expect_refused(count(ann, filter))
      expect_refused(ann.get("/samples?filter={filter.percent_encode()}"))
      expect_refused(post_trial(ann, filter: filter))
      expect_refused(post_search(ann, "Bad", filter))
    }

    expect ann.get("/searches").int_at("items.size") == 0
    expect count(ann, "date >= 2026-03-01").int_at("count") == 5
    expect count(ann, "taken_at >= 2026-03-01T00:00:00-06:00").int_at("count") == 5
    expect count(ann, "taken_at >= 2026-03-02").int_at("count") == 4
  })
}

test "a search that was saved with such a filter is refused when it's run, and can be deleted" {
  with_five_mornings(ann => {
    path = save_old_search(ann, "date >= 2026-03-01T00:00:00-06:00")
    for end in ["count", "samples"] { expect_refused(ann.get("{path}/{end}")) }
    expect ann.delete(path).status() == 204
  })
}

// `hour` counts from the start of 1 March in UTC, and a field's is that of the first sample.
table Term     | text: Str                   | hour: Int | is_field: Bool | is_time: Bool {
  date         | "date"                      | 0         | true           | false
  quoted_date  | "`date`"                    | 0         | true           | false
  taken_at     | "taken_at"                  | 14        | true           | true
  plain_date   | "2026-03-02"                | 24        | false          | false
  utc_midnight | "2026-03-02T00:00:00Z"      | 24        | false          | true
  own_midnight | "2026-03-02T00:00:00-06:00" | 30        | false          | true
}

fn Term.on_day(self, day: Int) -> Int { @hour + 24 * day * Int(@is_field) }

// `sides` has the signs of left minus right for which it's true.
table Operator | text: Str | sides: [Int] {
  equal        | "="       | [0]
  unequal      | "!="      | [-1, 1]
  less         | "<"       | [-1]
  at_most      | "<="      | [-1, 0]
  greater      | ">"       | [1]
  at_least     | ">="      | [0, 1]
  one_of       | "in"      | [0]
  none_of      | "not in"  | [-1, 1]
}

test "wherever dates and times are compared, the answer is right or it's refused" (
  operator: Operator,
  settings: Settings,
) {
  set_time_limit(120s)
  with_five_mornings(ann => {
    for (left, right) in Term.all.flat_map(left => Term.all.map(right => (left, right))) {
      has_date = [left, right].any(term => term is :date | :quoted_date)
      takes_list = operator is :one_of | :none_of
      if takes_list and right.is_field { continue }
      rest = if takes_list { "(1999-01-01, {right.text})" } else { copy right.text }
      reply = count(ann, put_inside("{left.text} {operator.text} {rest}", settings))
      if has_date and (left.is_time or right.is_time) {
        expect_refused(reply)
      } else {
        signs = List.filled_by(5, day => (left.on_day(day) - right.on_day(day)).sign())
        expect reply.int_at("count") == signs.count(sign => operator.sides.has(sign))
      }
    }
  })
}
