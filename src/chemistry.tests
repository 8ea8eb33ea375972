// This much phosphate is exactly a millimole, so each 22,990 of sodium adds 1 to the ratio.
const millimole = 94_971

fn water(
  sodium_ug_l: MicrogramsPerLitre,
  phosphate_ug_l: MicrogramsPerLitre = millimole,
  ph: Ph = 9.40,
  pressure_kpa: Kilopascals = 12_000,
) -> Reading {
  Reading { sodium_ug_l, phosphate_ug_l, ph, pressure_kpa }
}

fn by_stand_ins(reading: Reading) -> Verdict { judge(stand_ins, reading) }
fn stand_in_at(pressure: Kilopascals) -> Band { band_at(stand_ins, pressure) }

test "disodium and trisodium phosphate have ratios of 2 and 3" {
  expect water(45_980).shown_ratio() == some(2.000)
  expect water(68_970).shown_ratio() == some(3.000)
}

test "the shown ratio is the nearest thousandth, and a half goes up" {
  expect water(3_000, 5_000).shown_ratio() == some(2.479)              // 2.47858…
  expect water(11_495, 1000 * millimole).shown_ratio() == some(0.001)  // exactly 0.0005
  expect water(11_494, 1000 * millimole).shown_ratio() == some(0.000)
  expect water(1_000_000_000, 1).shown_ratio() == some(4_130_969_986.951)
}

test "a ratio on a limit passes, and one just past it is flagged though it's shown the same" {
  for (on, past, level) in [(64_372, 64_373, Level.high), (52_877, 52_876, Level.low)] {
    expect water(on).shown_ratio() == water(past).shown_ratio()
    expect not by_stand_ins(water(on)).out_of_band
    expect by_stand_ins(water(past)) is Verdict { out_of_band: true, ph_level: :within, .. }
    expect by_stand_ins(water(past)).ratio_level == level
  }
}

test "a pH on a limit passes, and one just past it is flagged" {
  expect not by_stand_ins(water(57_475, ph: 9.10)).out_of_band
  expect not by_stand_ins(water(57_475, ph: 9.90)).out_of_band
  expect by_stand_ins(water(57_475, ph: 9.09)) is Verdict { out_of_band: true, ph_level: :low, .. }
  expect by_stand_ins(water(57_475, ph: 9.91)) is Verdict { out_of_band: true, ph_level: :high, .. }
}

test "a pressure on a boundary belongs to the higher bracket" {
  expect stand_in_at(0).ratio_max == 3.00 and stand_in_at(5_999).ratio_max == 3.00
  expect stand_in_at(6_000).ratio_max == 2.90 and stand_in_at(9_999).ratio_max == 2.90
  expect stand_in_at(10_000).ratio_max == 2.80 and stand_in_at(13_999).ratio_max == 2.80
  expect stand_in_at(14_000).ratio_max == 2.70 and stand_in_at(17_999).ratio_max == 2.70
  expect stand_in_at(18_000).ratio_max == 2.60 and stand_in_at(100_000).ratio_max == 2.60
}

test "a sample with no phosphate has no ratio, and is flagged" {
  for reading in [water(0, 0), water(500, 0)] {
    expect reading.shown_ratio() is none
    expect by_stand_ins(reading) is Verdict { out_of_band: true, ratio_level: :undefined, .. }
  }
}

test "a band may slide, so a flag may clear at a higher pressure" {
  sliding = accept([bracket(0, 2.60, 3.00, 9.80, 10.60), bracket(11_000, 2.70, 3.00, 9.20, 9.80)])
  expect judge(sliding, water(68_970, pressure_kpa: 10_999))
    is Verdict { out_of_band: true, ratio_level: :within, ph_level: :low, .. }
  expect not judge(sliding, water(68_970, pressure_kpa: 11_000)).out_of_band
  expect judge(sliding, water(68_971, pressure_kpa: 11_000)).ratio_level is :high
}

test "a flawed bracket is refused, with its place and its flaw" {
  (first, second) = (bracket(0, 2.60, 3.00, 9.00, 10.00), bracket(10, 2.10, 2.50, 8.00, 9.00))
  expect accept([first, second]) == [first, second]
  expect accept([second]) fails FlawedBracket { at: 0, flaw: :not_from_zero }
  for (third, flaw) in [
    (bracket(10, 2.10, 2.50, 8.00, 9.00), Flaw.not_rising),
    (bracket(9, 2.10, 2.50, 8.00, 9.00), Flaw.not_rising),
    (bracket(11, 2.50, 2.50, 8.00, 9.00), Flaw.empty_ratio),
    (bracket(11, 2.10, 2.50, 9.00, 8.00), Flaw.empty_ph),
    (bracket(11, 2.10, 2.51, 8.00, 9.00), Flaw.wider_ratio),
    (bracket(11, 2.10, 2.50, 7.99, 9.00), Flaw.wider_ph),
  ] {
    expect accept([first, second, third]) fails FlawedBracket { at: 2, flaw }
  }
}
