import server/scenarios { anonymous }
import ./scenes {
  add_chemist, add_corporate, set_up_plant, admin, post_plant, with_server, with_token,
}

with scenarios

test "the admin adds a plant, once" {
  with_server(() => {
    body = `{"id":"north","name":"North Station"}`
    expect anonymous().post("/plants", body).status() == 401
    expect with_token("eve", "a guess at the token").post("/plants", body).status() == 401
    added = admin().post("/plants", body)
    expect added.status() == 201
    expect added.body == `{"id":"north","name":"North Station","time_zone":"UTC"}`
    expect admin().post("/plants", body).status() == 409
  })
}

test "a plant needs a plain id and a known time zone" {
  with_server(() => {
    for id in ["", "North", "a b", "x".repeat(41)] { expect post_plant(id).status() == 400 }
    expect post_plant("north", "Mars/Olympus").status() == 400
    expect post_plant("north", "America/Chicago").status() == 201
  })
}

test "a chemist is shown their own plant, and corporate staff every plant" {
  with_server(() => {
    for plant in ["north", "south"] { set_up_plant(plant) }
    own = add_chemist("ann", "south").get("/plants")
    expect own.int_at("items.size") == 1 and own.text_at("items.0.id") == "south"
    expect add_corporate("cy").get("/plants").int_at("items.size") == 2
  })
}

test "the next digest is at six the next morning, even when the clocks change" {
  cases = [
    ("UTC", "2027-03-01T03:00:00Z", "2027-03-02T06:00:00Z"),
    ("America/Chicago", "2027-03-13T12:00:00Z", "2027-03-14T11:00:00Z"),
    ("America/Chicago", "2027-11-06T11:00:00Z", "2027-11-07T12:00:00Z"),
    ("Pacific/Kiritimati", "2027-03-01T16:00:00Z", "2027-03-02T16:00:00Z"),
  ]

  for (name, now, expected) in cases {
    clocks = tzdata.load(name) else panic("that's a zone")
    next = next_digest_time(clocks, time.parse(now) else panic("that's a time"))
    expect some(next) == time.parse(expected)
  }
}
