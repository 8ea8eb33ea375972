import tasks
import server/scenarios { TestClient, checkpoint, set_peer, wait }
import ./scenes {
  add_corporate, admin, enter, enter_six_samples, post_search, post_trial, search_routes,
  set_up_plant, with_server, with_two_plants,
}

with scenarios

test "a search that has waited too long for its turn is refused, and the next one runs" {
  with_server(() => {
    cy = add_corporate("cy")
    set_peer("sql", :slow(1s))
    statuses = tasks.map_index(60, _ => cy.get("/samples/count").status())
    expect Set.of(statuses) == Set.of([200, 429])
    expect cy.get("/samples/count").status() == 200
  })
}

test "an account that's removed while its searches wait gets nothing from them" {
  with_server(() => {
    cy = add_corporate("cy")
    set_peer("sql", :slow(200ms))
    statuses = tasks.map_index(61, i => {
      if i > 0 { return cy.get("/samples/count").status() }
      wait(3s)  // Every search has signed in by then.
      admin().delete("/accounts/2").status()
    })

    expect statuses[0] == 204 and Set.of(statuses[1..]) == Set.of([200, 401])
  })
}

test "a trial takes its turn with the account's searches" {
  with_server(() => {
    set_up_plant("north")
    cy = add_corporate("cy")
    set_peer("sql", :slow(1s))
    statuses = tasks.map_index(61, i => {
      if i > 0 { return cy.get("/samples/count").status() }
      wait(1s)  // It's then behind all of them.
      post_trial(cy).status()
    })

    expect statuses[0] == 429 and post_trial(cy).status() == 200
  })
}

// Sixty searches, which `clients` share. Each is saved first, if it's to be run as a saved one.
fn crowd_of(clients: [TestClient], route: Str) -> List<(TestClient, Text)> {
  paths = clients.map(client => {
    route.replace(":id", "{post_search(client, "All", "").int_at("id")}")
  })

  List.filled_by(60, i => (copy clients[i % clients.size], copy paths[i % clients.size]))
}

// In a test a statement takes no time. So this slows the database down until the crowd has signed
// in, makes the statements that it's then running take five seconds, and lets `call`'s be quick.
fn expect_no_wait(crowd: [(TestClient, Text)], call: concurrent fn()) {
  set_peer("sql", :slow(100ms))
  _ = tasks.map_index(crowd.size + 1, i => {
    if crowd.get(i) is some((client, path)) {
      expect client.get(path).status() == 200
      return
    }

    wait(1.5s)
    set_peer("sql", :slow(5s))
    wait(200ms)
    set_peer("sql", :ok)
    began = checkpoint().at
    call()
    expect Duration.from_ms(checkpoint().at - began) < 1s
  })
}

test "slow searches don't hold up a new sample, however many accounts send them" {
  set_time_limit(120s)
  with_two_plants(cast => {
    _ = enter_six_samples(cast)
    searchers = [cast.ann] + List.filled_by(each(0, 9), i => add_corporate("engineer-{i}"))
    expect_no_wait(crowd_of(searchers, each(search_routes)), () => { _ = enter(cast.sam) })
  })
}

test "one account's slow searches don't hold up another's" {
  set_time_limit(120s)
  with_two_plants(cast => {
    _ = enter_six_samples(cast)
    crowd = crowd_of([cast.ann], each(search_routes))
    expect_no_wait(crowd, () => { expect cast.sam.get("/samples/count").int_at("count") == 2 })
  })
}
