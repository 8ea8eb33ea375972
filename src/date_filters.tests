import server/scenarios { Reply, TestClient }
import ./scenes {
  Operator, Settings, count_of, expect_refused, get_count, post_search, post_trial, put_inside,
  save_old_search, with_five_mornings,
}

with scenarios

fn expect_date_refused(reply: Reply) {
  expect_refused(reply, "date", "a plain date, or use taken_at instead")
}

test "comparing `date` with a time is refused in a list, a count or a trial, and isn't saved" {
  with_five_mornings(ann => {
    for filter in [
      "date >= 2026-03-01T00:00:00-06:00",
      "2026-03-01T00:00:00Z <= date",
      "date in (2026-03-02, 2026-03-01T00:00:00-06:00)",
      "out_of_band or not (date < taken_at)",
    ] {
      expect_date_refused(get_count(ann, filter))
      expect_date_refused(ann.get("/samples?filter={filter.percent_encode()}"))
      expect_date_refused(post_trial(ann, filter: filter))
      expect_date_refused(post_search(ann, "Bad", filter))
    }

    expect ann.get("/searches").int_at("items.size") == 0
    expect count_of(ann, "date >= 2026-03-01") == 5
    expect count_of(ann, "taken_at >= 2026-03-01T00:00:00-06:00") == 5
    expect count_of(ann, "taken_at >= 2026-03-02") == 4
  })
}

test "a search that was saved with such a filter is refused when it's run, and can be deleted" {
  with_five_mornings(ann => {
    path = save_old_search(ann, "date >= 2026-03-01T00:00:00-06:00")
    for end in ["count", "samples"] { expect_date_refused(ann.get("{path}/{end}")) }
    expect ann.delete(path).status() == 204
  })
}

// `hour` counts from the start of 1 March in UTC, and a field's is that of the first sample.
table Term     | text: Str                   | hour: Int | is_field: Bool | is_time: Bool {
  date         | "date"                      | 0         | true           | false
  quoted_date  | "`date`"                    | 0         | true           | false
  taken_at     | "taken_at"                  | 14        | true           | true
  plain_date   | "2026-03-02"                | 24        | false          | false
  utc_midnight | "2026-03-02T00:00:00Z"      | 24        | false          | true
  own_midnight | "2026-03-02T00:00:00-06:00" | 30        | false          | true
}

fn Term.on_day(self, day: Int) -> Int { @hour + 24 * day * Int(@is_field) }

test "wherever dates and times are compared, the answer is right or it's refused" (
  operator: Operator,
  settings: Settings,
) {
  set_time_limit(120s)
  with_five_mornings(ann => {
    for (left, right) in Term.all.flat_map(left => Term.all.map(right => (left, right))) {
      has_date = [left, right].any(term => term is :date | :quoted_date)
      takes_list = operator is :one_of | :none_of
      if takes_list and right.is_field { continue }
      rest = if takes_list { "(1999-01-01, {right.text})" } else { copy right.text }
      reply = get_count(ann, put_inside("{left.text} {operator.text} {rest}", settings))
      if has_date and (left.is_time or right.is_time) {
        expect_date_refused(reply)
      } else {
        signs = List.filled_by(5, day => (left.on_day(day) - right.on_day(day)).sign())
        expect reply.int_at("count") == signs.count(sign => operator.sides.has(sign))
      }
    }
  })
}
