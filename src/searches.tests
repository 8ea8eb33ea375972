import tasks
import server/scenarios
import ./scenes {
  Cast, Entry, add_corporate, enter, ids_on_all_pages, post_search, run_sql, with_server,
  with_two_plants,
}

with scenarios

test "a saved search finds later samples, but only those that its owner may see" {
  with_two_plants(cast => {
    Cast { ann, sam, cy } = cast
    anns = post_search(ann, "Upsets", "out_of_band", sort: "-ph").int_at("id")
    cys = post_search(cy, "Upsets", "out_of_band", sort: "-ph").int_at("id")
    [low, _, highest, high] =
      [8.0, 9.4, 11.0, 10.0].map(ph => enter(ann, Entry { ph })) else panic("there are four")
    souths = enter(sam, Entry { ph: 10.5 })

    expect ids_on_all_pages(ann, "/searches/{anns}/samples?") == [highest, high, low]
    expect ids_on_all_pages(cy, "/searches/{cys}/samples?") == [highest, souths, high, low]
    expect ann.get("/searches/{anns}/count").int_at("count") == 3
    expect cy.get("/searches/{cys}/count").int_at("count") == 4
  })
}

test "only its owner lists, runs or deletes a search" {
  with_server(() => {
    (cy, di) = (add_corporate("cy"), add_corporate("di"))
    path = "/searches/{post_search(cy, "Upsets", "out_of_band").int_at("id")}"
    expect cy.get("/searches").text_at("items.0.filter") == "out_of_band"
    expect di.get("/searches").int_at("items.size") == 0
    expect di.get("{path}/samples").status() == 404 and di.get("{path}/count").status() == 404
    expect di.delete(path).status() == 404
    expect cy.delete(path).status() == 204
    expect cy.get("{path}/samples").status() == 404
  })
}

test "a search that can't be run isn't saved, and nor is a second with the same name" {
  with_server(() => {
    cy = add_corporate("cy")
    expect post_search(cy, "Bad", "out_of_band and").status() == 400
    expect post_search(cy, "Bad", "colour = 1").status() == 400
    expect post_search(cy, "Bad", "out_of_band", sort: "colour").status() == 400
    expect post_search(cy, "Good", "out_of_band").status() == 201
    expect post_search(cy, "Good", "ph > 10").status() == 409
    expect cy.get("/searches").int_at("items.size") == 1
  })
}

test "searches that are saved at once can't pass the limit" {
  with_server(() => {
    cy = add_corporate("cy")
    run_sql("""
      insert into search (account_id, name, filter, sort)
      select 2, 'old ' || n, '', '' from generate_series(1, 199) n
      """)

    statuses = tasks.map_index(3, i => post_search(cy, "new {i}", "out_of_band").status())
    expect statuses.sorted() == [201, 409, 409]
  })
}
