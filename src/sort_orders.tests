import server/scenarios { Reply }
import ./scenes { boilers_on, post_search, with_five_mornings }

with scenarios

fn expect_next_refused(reply: Reply) {
  expect reply.status() == 400
  expect reply.body
    == `{"error":"after has to be the value of next from an earlier page in this order"}`
}

test "a `next` is refused with another sort order, except by a count" {
  with_five_mornings(ann => {
    first = ann.get("/samples?sort=taken_at&limit=2")
    after = "after={first.text_at("next")}"
    expect boilers_on(first) == "B1 B2"
    expect boilers_on(ann.get("/samples?sort=taken_at&{after}")) == "B3 B4 B5"
    expect ann.get("/samples/count?{after}").int_at("count") == 5
    for sort in ["sort=ph&", "sort=-taken_at&", ""] {
      expect_next_refused(ann.get("/samples?{sort}{after}"))
    }

    for (sort, other) in [("ratio", "-ratio"), ("boiler,ph", "boiler,-ph")] {
      next = ann.get("/samples?sort={sort}&limit=2").text_at("next")
      expect_next_refused(ann.get("/samples?sort={other}&after={next}"))
    }

    unsorted = ann.get("/samples?limit=2").text_at("next")
    expect boilers_on(ann.get("/samples?sort=-taken_at&after={unsorted}")) == "B3 B2 B1"
  })
}

test "a `next` is tied to its sort order as it was asked for, and not to its filter" {
  with_five_mornings(ann => {
    after = "after={ann.get("/samples?sort=taken_at&limit=2").text_at("next")}"
    filter = `boiler != "B4"`.percent_encode()
    expect boilers_on(ann.get("/samples?sort=taken_at&filter={filter}&{after}")) == "B3 B5"
    expect_next_refused(ann.get("/samples?sort=taken_at,id&{after}"))
  })
}

type SortField = id | boiler | taken_at | date | ph | ratio | out_of_band
data SortKey { field: SortField, is_descending: Bool }
type SortKeys = List<SortKey> where it.size <= 3

fn sort_text(keys: [SortKey], separator: Str = ",") -> Text {
  keys.map(key => "{if key.is_descending { "-" } else { "" }}{key.field.name}").join(separator)
}

// These keys, and each way to reverse, drop or repeat one of them.
fn orders_near(keys: List<SortKey>) -> List<List<SortKey>> {
  var orders: List<List<SortKey>> = [keys, keys.reversed()]
  for at, key in keys {
    reversed = SortKey { ..key, is_descending: not key.is_descending }
    changes: List<List<SortKey>> = [[reversed], [], [key, key]]
    for changed in changes { orders.push(copy keys[..at] + changed + copy keys[at + 1..]) }
  }

  orders
}

test "a `next` gives the rest of its own order, and is refused in any other" (
  keys: SortKeys,
  others: SortKeys,
) {
  set_time_limit(120s)
  with_five_mornings(ann => {
    by_default: List<SortKey> = [SortKey { field: :taken_at, is_descending: true }]
    own = if keys.is_empty() { by_default } else { keys }
    first = ann.get("/samples?sort={sort_text(keys)}&limit=2")
    whole = boilers_on(ann.get("/samples?sort={sort_text(keys)}"))
    for at, order in orders_near(own) + [others, []] {
      saved = post_search(ann, "Order {at}", "", sort_text(order, ", ")).int_at("id")
      for path in ["/samples?sort={sort_text(order)}&", "/searches/{saved}/samples?"] {
        rest = ann.get("{path}after={first.text_at("next")}")
        if order == own or (order.is_empty() and own == by_default) {
          expect "{boilers_on(first)} {boilers_on(rest)}" == whole
        } else {
          expect_next_refused(rest)
        }
      }
    }
  })
}
