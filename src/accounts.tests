import server/scenarios
import ./scenes { add_chemist, add_corporate, set_up_plant, admin, with_server }

with scenarios

// The admin's account is 1, so the first that a test adds is 2.

test "only the admin manages plants and accounts" {
  with_server(() => {
    set_up_plant("north")
    for person in [add_chemist("ann", "north"), add_corporate("cy")] {
      expect person.post("/plants", `{"id":"south","name":"South"}`).status() == 403
      expect person.post("/accounts", `{"name":"eve","role":"corporate"}`).status() == 403
      expect person.post("/accounts/2/token", "").status() == 403
      expect person.get("/accounts").status() == 403
      expect person.delete("/accounts/2").status() == 403
    }
  })
}

test "a new token ends the last one" {
  with_server(() => {
    cy = add_corporate("cy")
    expect cy.get("/plants").status() == 200
    expect admin().post("/accounts/2/token", "").status() == 201
    expect cy.get("/plants").status() == 401
  })
}

test "a removed account is locked out for good" {
  with_server(() => {
    cy = add_corporate("cy")
    expect admin().get("/accounts").json_at("items") == `[{"id":2,"name":"cy","role":"corporate"}]`
    expect admin().delete("/accounts/2").status() == 204
    expect cy.get("/plants").status() == 401
    expect admin().post("/accounts/2/token", "").status() == 404
    expect admin().get("/accounts").int_at("items.size") == 0
  })
}

test "the admin's own account can't be removed or given a token" {
  with_server(() => {
    expect admin().delete("/accounts/1").status() == 404
    expect admin().post("/accounts/1/token", "").status() == 404
  })
}

test "a chemist needs a plant and an address, and nobody can be made an admin" {
  with_server(() => {
    set_up_plant("north")
    bodies = [
      `{"name":"ann","role":"chemist","email":"ann@example.com"}`,
      `{"name":"ann","role":"chemist","plant":"north"}`,
      `{"name":"ann","role":"chemist","plant":"south","email":"ann@example.com"}`,
      `{"name":"ann","role":"chemist","plant":"north","email":"ann"}`,
      `{"name":"cy","role":"corporate","plant":"north"}`,
      `{"name":"eve","role":"admin"}`,
    ]

    for body in bodies { expect admin().post("/accounts", body).status() == 400 }
  })
}
