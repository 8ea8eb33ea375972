// Coordinated phosphate control: the ratio, the bands, and when a sample is out of band.
must not panic

import json { Json }
import sql { Row }

// A litre weighs about a billion micrograms, so no real sample has more.
pub type MicrogramsPerLitre = Int where 0 <= it <= 1_000_000_000

// Gauge pressure. The limit is over four times what any drum runs at.
pub type Kilopascals = Int where 0 <= it <= 100_000

pub type Hundredths = Decimal(2)
pub type Thousandths = Decimal(3)
pub type Ph = Hundredths where 0 <= it <= 14
pub type RatioLimit = Hundredths where 0 <= it <= 10

// What a chemist measures. Phosphate is as PO4, and not as P.
pub data Reading is Json, Row {
  sodium_ug_l: MicrogramsPerLitre,
  phosphate_ug_l: MicrogramsPerLitre,
  ph: Ph,
  pressure_kpa: Kilopascals,
}

// ## The ratio

const sodium_mg_per_mole = 22_990
const phosphate_mg_per_mole = 94_971

// Moles of sodium for each mole of phosphate, as an exact fraction.
type Ratio { numerator: Term, denominator: Term } where denominator > 0
type Term = Int where 0 <= it <= 100_000_000_000_000

// Without phosphate there's no ratio.
fn Reading.ratio(self) -> Ratio? {
  if @phosphate_ug_l == 0 { return none }
  Ratio {
    numerator: @sodium_ug_l * phosphate_mg_per_mole,
    denominator: @phosphate_ug_l * sodium_mg_per_mole,
  }
}

// For claims: this has the sign of `ratio - numerator / denominator`. The ratio is
// (sodium / 22.990) / (phosphate / 94.971), and the masses are written out again here so that a
// slip in the code's doesn't change both.
spec fn ratio_minus(reading: Reading, numerator: Int, denominator: Int) -> Int {
  reading.sodium_ug_l * 94_971 * denominator - numerator * reading.phosphate_ug_l * 22_990
}

// The ratio for people to read. Nothing is decided by it.
pub fn Reading.shown_ratio(self) -> Thousandths? {
  claim never panics
  claim (result is none) == (@phosphate_ug_l == 0)

  // It's the nearest thousandth, and a half is rounded up.
  claim if result is some(shown) {
    ratio_minus(self, 2 * shown.units - 1, 2000) >= 0
      and ratio_minus(self, 2 * shown.units + 1, 2000) < 0
  }

  ratio = try @ratio()
  Thousandths.units((2000 * ratio.numerator + ratio.denominator) / (2 * ratio.denominator))
}

// ## The bands

// A value that's exactly on a limit is inside the band.
pub data Band is Json, Row { ratio_min: RatioLimit, ratio_max: RatioLimit, ph_min: Ph, ph_max: Ph }

// A bracket runs from its own pressure up to, but not including, the next one's.
pub data Bracket is Json { from_kpa: Kilopascals, band: Band }

// These are stand-ins until the owner gives the real limits. See NOTES.md. The database checks each
// new sample against its own copy, so change that too (`band_matches_pressure` in database.stet).
pub const brackets: [Bracket; 5] = [
  bracket(0, 2.20, 3.00, 9.00, 10.50),
  bracket(6_000, 2.30, 2.90, 9.10, 10.20),
  bracket(10_000, 2.30, 2.80, 9.10, 9.90),
  bracket(14_000, 2.40, 2.70, 9.10, 9.70),
  bracket(18_000, 2.40, 2.60, 9.20, 9.50),
]

fn bracket(
  from_kpa: Kilopascals,
  ratio_min: RatioLimit,
  ratio_max: RatioLimit,
  ph_min: Ph,
  ph_max: Ph,
) -> Bracket {
  Bracket { from_kpa, band: Band { ratio_min, ratio_max, ph_min, ph_max } }
}

spec fn is_in_bracket(pressure: Int, at: Int) -> Bool {
  0 <= at < brackets.size
    and brackets[at].from_kpa <= pressure
    and (at == brackets.size - 1 or pressure < brackets[at + 1].from_kpa)
}

pub proof fn every_pressure_has_a_bracket(pressure: Kilopascals) {
  claim any at in 0..brackets.size { is_in_bracket(pressure, at) }
}

fn band_at(pressure: Kilopascals) -> Band {
  claim every at in 0..brackets.size {
    if is_in_bracket(pressure, at) { result == brackets[at].band }
  }

  // No band is empty, which would flag every sample.
  claim result.ratio_min < result.ratio_max and result.ph_min < result.ph_max

  var at = brackets.size - 1
  while at > 0 and pressure < brackets[at].from_kpa { at -= 1 }
  brackets[at].band
}

pub proof fn more_pressure_never_widens_the_band(lower: Kilopascals, higher: Kilopascals) {
  require lower <= higher
  claim band_at(lower).ratio_min <= band_at(higher).ratio_min
  claim band_at(lower).ratio_max >= band_at(higher).ratio_max
  claim band_at(lower).ph_min <= band_at(higher).ph_min
  claim band_at(lower).ph_max >= band_at(higher).ph_max
}

// ## Judging a sample

// Where a value lies, next to its limits. Only a ratio can be undefined.
pub type Level = low | within | high | undefined
pub Level is Json
pub Level is Row

pub data Verdict is Row { band: Band, ratio_level: Level, ph_level: Level, out_of_band: Bool }

pub fn judge(reading: Reading) -> Verdict {
  claim never panics
  claim result.band == band_at(reading.pressure_kpa)
  claim result.out_of_band
    == not (reading.phosphate_ug_l > 0
      and ratio_minus(reading, result.band.ratio_min.units, 100) >= 0
      and ratio_minus(reading, result.band.ratio_max.units, 100) <= 0
      and result.band.ph_min <= reading.ph <= result.band.ph_max)

  // The levels say which way it's out, so that nobody corrects the dose in the wrong direction.
  claim (result.ratio_level is :undefined) == (reading.phosphate_ug_l == 0)
  claim if reading.phosphate_ug_l > 0 {
    (result.ratio_level is :low) == (ratio_minus(reading, result.band.ratio_min.units, 100) < 0)
      and (result.ratio_level is :high)
        == (ratio_minus(reading, result.band.ratio_max.units, 100) > 0)
  }

  claim (result.ph_level is :low) == (reading.ph < result.band.ph_min)
  claim (result.ph_level is :high) == (reading.ph > result.band.ph_max)
  claim result.ph_level is not :undefined

  // Whatever the bands are, free caustic never passes. That's more sodium than Na3PO4 has.
  claim if ratio_minus(reading, 3, 1) > 0 { result.out_of_band }

  // Nor does water that isn't alkaline.
  claim if reading.ph <= 7 { result.out_of_band }

  band = band_at(reading.pressure_kpa)
  ratio_level = if reading.ratio() is some(ratio) { band.ratio_level(ratio) } else { :undefined }
  ph_level = band.ph_level(reading.ph)
  Verdict {
    band,
    ratio_level,
    ph_level,
    out_of_band: ratio_level is not :within or ph_level is not :within,
  }
}

fn Band.ratio_level(self, ratio: Ratio) -> Level {
  if 100 * ratio.numerator < @ratio_min.units * ratio.denominator { return :low }
  if 100 * ratio.numerator > @ratio_max.units * ratio.denominator { return :high }
  :within
}

fn Band.ph_level(self, ph: Ph) -> Level {
  if ph < @ph_min { :low } else if ph > @ph_max { :high } else { :within }
}

// Water that's flagged at one pressure is flagged at every higher one.
pub proof fn more_pressure_never_clears_a_flag(reading: Reading, higher: Kilopascals) {
  require higher >= reading.pressure_kpa
  claim if judge(reading).out_of_band {
    judge(Reading { ..reading, pressure_kpa: higher }).out_of_band
  }
}
