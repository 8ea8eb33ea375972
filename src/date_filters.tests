import server/db
import server/scenarios { Reply, TestClient }
import server/test_db
import ./scenes { post_search, post_trial, with_five_mornings }

with scenarios

fn count(client: TestClient, filter: Str) -> Reply {
  client.get("/samples/count?filter={filter.percent_encode()}")
}

fn expect_refused(reply: Reply) {
  expect reply.status() == 400 and reply.text_at("field") == "date"
  expect reply.text_at("error").starts_with("date: ")
  expect ["plain date", "taken_at"].all(advice => reply.text_at("error").contains(advice))
}

test "comparing `date` with a time is refused in a list, a count or a trial, and isn't saved" {
  with_five_mornings(ann => {
    for filter in [
      "date >= 2026-03-01T00:00:00-06:00",
      "2026-03-01T00:00:00Z <= date",
      "date in (2026-03-02, 2026-03-01T00:00:00-06:00)",
      "out_of_band or not (date < taken_at)",
    ] {
      expect_refused(count(ann, filter))
      expect_refused(ann.get("/samples?filter={filter.percent_encode()}"))
      expect_refused(post_trial(ann, filter: filter))
      expect_refused(post_search(ann, "Bad", filter))
    }

    expect ann.get("/searches").int_at("items.size") == 0
    expect count(ann, "date >= 2026-03-01").int_at("count") == 5
    expect count(ann, "taken_at >= 2026-03-01T00:00:00-06:00").int_at("count") == 5
    expect count(ann, "taken_at >= 2026-03-02").int_at("count") == 4
  })
}

test "a search that was saved with such a filter is refused when it's run, and can be deleted" {
  with_five_mornings(ann => {
    with db.Pool = db.new_pool(), db.Db = test_db.of_scene() {
      db.transaction(tx => tx.execute("""
        insert into search (account_id, name, filter, sort)
        values (2, 'Old', 'date >= 2026-03-01T00:00:00-06:00', '')
        """))
    }

    path = "/searches/{ann.get("/searches").int_at("items.0.id")}"
    for end in ["count", "samples"] { expect_refused(ann.get("{path}/{end}")) }
    expect ann.delete(path).status() == 204
  })
}
