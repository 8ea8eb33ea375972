import server/scenarios { anonymous }
import ./scenes { add_corporate, with_server }

with scenarios

test "anyone who is signed in can read the bands" {
  with_server(() => {
    expect anonymous().get("/bands").status() == 401
    expect add_corporate("cy").get("/bands").json_at("1")
      == `{"from_kpa":6000,"band":{"ratio_min":2.30,"ratio_max":2.90,"ph_min":9.10,"ph_max":10.20}}`
  })
}
