import json
import server/scenarios { Reply }
import ./scenes { expect_refused, get_count, post_sample, post_search, post_trial, with_two_plants }

with scenarios

fn expect_ratio_refused(reply: Reply) {
  expect_refused(reply, "ratio", "<, <=, > or >=, with a number or a numeric field")
}

test "any other use of the ratio is refused in a list, a count or a trial, and isn't saved" {
  with_two_plants(cast => {
    for filter in [
      "ratio = 2.5",
      "ratio != 2.5",
      "ratio in (2.5)",
      `ratio > "high"`,
      "ratio not in ()",
      "2.5 = ratio",
      "ratio_max != ratio",
      "ratio",
      "ratio = null",
      "ratio != null",
      "ratio contains 2",
      `ratio like "2.%"`,
      "boiler starts_with ratio",
      "ratio < true",
      "2026-03-10 <= ratio",
      "ratio > colour",
      "ratio > ratio_level",
      "ratio > plant.ph",
      "ratio.any()",
      "ratio > 2 and (true or not (ph > 0 and ratio = 3))",
    ] {
      for path in ["/samples", "/samples/count"] {
        expect_ratio_refused(cast.ann.get("{path}?filter={filter.percent_encode()}"))
      }

      expect_ratio_refused(post_trial(cast.ann, filter: filter))
      expect_ratio_refused(post_search(cast.ann, "Bad", filter))
    }

    expect cast.ann.get("/searches").int_at("items.size") == 0
  })
}

// This finds the fields by itself, including any that's added later.
test "the ratio can be compared with just those fields that a sample shows as numbers" {
  with_two_plants(cast => {
    shown = json.parse(post_sample(cast.ann).body)
    ratio = shown.at("ratio").float()
    for member in shown.root().entries() {
      for filter in ["ratio < {member.name}", "{member.name} > ratio"] {
        reply = get_count(cast.ann, filter)
        if member.value.as_float() is some(number) {
          expect reply.int_at("count") == Int(ratio < number)
        } else {
          expect_ratio_refused(reply)
        }
      }
    }
  })
}
