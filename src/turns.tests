import tasks
import server/scenarios { set_peer, wait }
import ./scenes { add_corporate, admin, post_trial, set_up_plant, with_server }

with scenarios

test "a search that has waited too long for its turn is refused, and the next one runs" {
  with_server(() => {
    cy = add_corporate("cy")
    set_peer("sql", :slow(1s))
    statuses = tasks.map_index(60, _ => cy.get("/samples/count").status())
    expect Set.of(statuses) == Set.of([200, 429])
    expect cy.get("/samples/count").status() == 200
  })
}

test "an account that's removed while its searches wait gets nothing from them" {
  with_server(() => {
    cy = add_corporate("cy")
    set_peer("sql", :slow(200ms))
    statuses = tasks.map_index(61, i => {
      if i > 0 { return cy.get("/samples/count").status() }
      wait(3s)  // Every search has signed in by then.
      admin().delete("/accounts/2").status()
    })

    expect statuses[0] == 204 and Set.of(statuses[1..]) == Set.of([200, 401])
  })
}

test "a trial takes its turn with the account's searches" {
  with_server(() => {
    set_up_plant("north")
    cy = add_corporate("cy")
    set_peer("sql", :slow(1s))
    statuses = tasks.map_index(61, i => {
      if i > 0 { return cy.get("/samples/count").status() }
      wait(1s)  // It's then behind all of them.
      post_trial(cy).status()
    })

    expect statuses[0] == 429 and post_trial(cy).status() == 200
  })
}
