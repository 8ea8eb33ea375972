import server/scenarios { served_routes }
import ./label { Label }
import ./scenes {
  expect_refused, north_chemist, post_search, search_routes, with_one_high_sample, with_server,
}

with scenarios

test "a search with an unknown parameter is refused, though a count takes a list's" {
  with_one_high_sample(ann => {
    expect_refused(ann.get("/samples/count?out_of_band=true"), "out_of_band")
    expect_refused(ann.get("/samples?plant=north"), "plant")
    expect_refused(ann.get("/samples/count?filtre=out_of_band"), "filtre")
    expect ann.get("/samples/count?filter=out_of_band&sort=boiler&limit=5").int_at("count") == 1
    expect ann.get("/samples/count?sort=colour&limit=0&after=nonsense").int_at("count") == 3
  })
}

test "an unknown parameter's refusal says whether it's a search's, and a plain list ignores one" {
  with_server(() => {
    ann = north_chemist()
    expect_refused(ann.get("/samples?x=1"), "x", "x: this search has no such parameter")
    expect_refused(ann.get("/bands?x=1"), "x", "x: this route has no such parameter")
    expect ann.get("/plants/north/bands?x=1").status() == 200
  })
}

test "a saved search can be paged, but can't be given another filter" {
  with_one_high_sample(ann => {
    path = "/searches/{post_search(ann, "All", "ph > 0").int_at("id")}"
    expect ann.get("{path}/count").int_at("count") == 3
    for end in ["count", "samples"] {
      expect_refused(ann.get("{path}/{end}?filter=out_of_band"), "filter")
    }

    first = ann.get("{path}/samples?limit=2")
    expect first.int_at("items.size") == 2
    rest = "limit=2&after={first.text_at("next")}"
    expect ann.get("{path}/samples?{rest}").int_at("items.size") == 1
    expect ann.get("{path}/count?{rest}").int_at("count") == 3
  })
}

// Near misses, what only some searches take, and names that are odd to decode.
const tempting_names: [Str; 14] = [
  "filter", "sort", "limit", "after", "Filter", "filter[]", "filter ", "sort.by", "offset", "id",
  "ratio_level", "limit=1&after", "é", "",
]

// This finds each route that lists or counts samples by itself, including any that's added later.
test "each search takes just its own parameters, wherever they are in the query" (drawn: Label) {
  with_one_high_sample(ann => {
    id = post_search(ann, "All", "").int_at("id")
    routes = served_routes().filter(((method, route)) => {
      method == "GET" and (route.ends_with("/samples") or route.ends_with("/count"))
    })

    expect routes.size >= search_routes.size
    for (_, route) in routes {
      path = route.replace(":id", "{id}")
      for name in tempting_names.map(each => copy each) + [drawn] {
        is_taken = name is "limit" | "after" or (name is "filter" | "sort" and route == path)
        (pair, other) = if name == "limit" {
          ("limit=9", "after=")
        } else {
          ("{name.percent_encode()}=", "limit=9")
        }

        for query in [copy pair, "{other}&{pair}", "&{pair}&{other}"] {
          reply = ann.get("{path}?{query}")
          if is_taken {
            expect reply.status() == 200
          } else {
            expect reply.status() == 400 and reply.contains(name)
          }
        }
      }

      expect_refused(ann.get("{path}?out_of_band"), "out_of_band")
    }
  })
}
