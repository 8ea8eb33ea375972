fn number(text: Str) -> Unbounded { Unbounded.read(text) else panic("that isn't a number") }

// -1, 0 or 1, as a search finds the water's ratio to be below, on or above the number.
fn side(water: Water, text: Str) -> Int {
  number(decimal.text(water.key(), places)).compare(key_for(number(text))).sign()
}

test "a ratio is compared with every place of a number" {
  // This is 2.974298390604610700304480208786428882122662…
  water = Water { sodium: 3_600, phosphate: 5_000 }
  expect side(water, "2.974") == 1 and side(water, "2.9743") == -1
  expect side(water, "2.974298390604610700") == 1 and side(water, "2.974298390604610701") == -1
  expect side(water, "2.974298390604610700304480208786428882122662") == 1
  expect side(water, "2.974298390604610700304480208786428882122663") == -1
}

test "a ratio that ends is equal to just that number, even after the 18th place" {
  water = Water { sodium: 64_372, phosphate: 94_971 }
  expect side(water, "2.8") == 0
  expect side(water, "2.8{"0".repeat(20_000)}1") == -1
  expect side(water, "2.7{"9".repeat(20_000)}") == 1

  longest = Water { sodium: 2_299, phosphate: 1 << 29 }
  expect side(longest, "0.000017689727246761322021484375") == 0
  expect side(longest, "0.00001768972724676132202148437") == 1
  expect side(longest, "0.00001768972724676132202148438") == -1
}

test "the lowest and highest ratios are compared with numbers of any size" {
  nothing = Water { sodium: 0, phosphate: 5_000 }
  expect side(nothing, each("0", "-0.0")) == 0
  for text in ["1e-18", "1e-19", "1e-99999999999"] {
    expect side(nothing, text) == -1 and side(nothing, "-{text}") == 1
    expect side(Water { sodium: 1, phosphate: 1_000_000_000 }, text) == 1
  }

  most = Water { sodium: 1_000_000_000, phosphate: 1 }
  expect side(most, "4130969986.95") == 1
  for text in ["4130969986.951", "9999999999.9", "1e10", "1e99999999999"] {
    expect side(most, text) == -1
  }
}

type Count = Int where 0 <= it <= 23

// With up to 23 places, an i128 has room to multiply out.
test "beside any ratio, a number is on the side that multiplying out gives" (
  sodium: u32,
  phosphate: u32,
  count: Count,
) {
  water = Water {
    sodium: Int(sodium) % 1_000_000_001,
    phosphate: 1 + Int(phosphate) % 1_000_000_000,
  }

  var dividend: i128 = water.sodium * 94_971
  for _ in 0..count { dividend *= 10 }
  divisor = water.phosphate * 22_990
  for nudge in -1..=1 {
    units = dividend / divisor + nudge
    excess = dividend - units * divisor
    expect side(water, "{units}e-{count}") == Int(excess > 0) - Int(excess < 0)
  }
}
