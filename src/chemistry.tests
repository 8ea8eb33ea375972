// This much phosphate is exactly a millimole, so each 22,990 of sodium adds 1 to the ratio.
const millimole = 94_971

fn water(
  sodium_ug_l: MicrogramsPerLitre,
  phosphate_ug_l: MicrogramsPerLitre = millimole,
  ph: Ph = 9.40,
  pressure_kpa: Kilopascals = 12_000,
) -> Reading {
  Reading { sodium_ug_l, phosphate_ug_l, ph, pressure_kpa }
}

test "disodium and trisodium phosphate have ratios of 2 and 3" {
  expect water(45_980).shown_ratio() == some(2.000)
  expect water(68_970).shown_ratio() == some(3.000)
}

test "the shown ratio is the nearest thousandth, and a half goes up" {
  expect water(3_000, 5_000).shown_ratio() == some(2.479)              // 2.47858…
  expect water(11_495, 1000 * millimole).shown_ratio() == some(0.001)  // exactly 0.0005
  expect water(11_494, 1000 * millimole).shown_ratio() == some(0.000)
  expect water(1_000_000_000, 1).shown_ratio() == some(4_130_969_986.951)
}

test "a ratio on a limit passes, and one just past it is flagged though it's shown the same" {
  for (on, past, level) in [(64_372, 64_373, Level.high), (52_877, 52_876, Level.low)] {
    expect water(on).shown_ratio() == water(past).shown_ratio()
    expect not judge(water(on)).out_of_band
    expect judge(water(past)) is Verdict { out_of_band: true, ph_level: :within, .. }
    expect judge(water(past)).ratio_level == level
  }
}

test "a pH on a limit passes, and one just past it is flagged" {
  expect not judge(water(57_475, ph: 9.10)).out_of_band
  expect not judge(water(57_475, ph: 9.90)).out_of_band
  expect judge(water(57_475, ph: 9.09)) is Verdict { out_of_band: true, ph_level: :low, .. }
  expect judge(water(57_475, ph: 9.91)) is Verdict { out_of_band: true, ph_level: :high, .. }
}

test "a pressure on a boundary belongs to the higher bracket" {
  expect band_at(0).ratio_max == 3.00 and band_at(5_999).ratio_max == 3.00
  expect band_at(6_000).ratio_max == 2.90 and band_at(9_999).ratio_max == 2.90
  expect band_at(10_000).ratio_max == 2.80 and band_at(13_999).ratio_max == 2.80
  expect band_at(14_000).ratio_max == 2.70 and band_at(17_999).ratio_max == 2.70
  expect band_at(18_000).ratio_max == 2.60 and band_at(100_000).ratio_max == 2.60
}

test "a sample with no phosphate has no ratio, and is flagged" {
  for reading in [water(0, 0), water(500, 0)] {
    expect reading.shown_ratio() is none
    expect judge(reading) is Verdict { out_of_band: true, ratio_level: :undefined, .. }
  }
}
