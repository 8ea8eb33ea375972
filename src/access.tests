import server/access_test { Customer }
import server/scenarios
import server/test_db
import ./scenes {
  Entry, add_chemist, add_corporate, admin, enter, post_search, set_up_plant, with_server,
}

with scenarios

fn set_up_customer(name: Str) -> Customer {
  set_up_plant(name)
  (chemist, corporate) = (add_chemist(name, name), add_corporate("corporate-{name}"))
  for ph in [10.5, 8.5] { _ = enter(chemist, Entry { boiler: "{name}'s boiler", ph }) }
  id = post_search(chemist, "{name}'s upsets", "out_of_band").int_at("id")
  _ = post_search(chemist, "{name}'s samples", "")
  for list in ["/samples", "/searches", "/searches/{id}/samples"] {
    _ = chemist.get("{list}?after={chemist.get("{list}?limit=1").text_at("next")}")
  }

  Customer {
    people: [chemist],
    staff: [admin(), corporate],
    staff_only: ["POST /plants", "/accounts/*"],
    never_changes: [([corporate], "select * from sample")],
  }
}

// This finds each route by itself, including any that's added later, and fails if one plant's
// chemist can see or change another plant's data.
test "each route keeps plants apart" {
  set_time_limit(5m)
  access_test.run(with_server, set_up_customer, [:shared("/bands")], read_rows: test_db.rows)
}
