// Coordinated phosphate control: the ratio, the bands, and when a sample is out of band.
must not panic

import json { Json }
import sql { Row }

// A litre weighs about a billion micrograms, so no real sample has more.
pub type MicrogramsPerLitre = Int where 0 <= it <= 1_000_000_000

// Gauge pressure. The limit is over four times what any drum runs at.
pub type Kilopascals = Int where 0 <= it <= 100_000

pub type Hundredths = Decimal(2)
pub type Thousandths = Decimal(3)
pub type Ph = Hundredths where 0 <= it <= 14

// What a chemist measures. Phosphate is as PO4, and not as P.
pub data Reading is Json, Row {
  sodium_ug_l: MicrogramsPerLitre,
  phosphate_ug_l: MicrogramsPerLitre,
  ph: Ph,
  pressure_kpa: Kilopascals,
}

// ## The ratio

pub const sodium_mg_per_mole = 22_990
pub const phosphate_mg_per_mole = 94_971

// Moles of sodium for each mole of phosphate, as an exact fraction.
type Ratio { numerator: Term, denominator: Term } where denominator > 0
type Term = Int where 0 <= it <= 100_000_000_000_000

// Without phosphate there's no ratio.
fn Reading.ratio(self) -> Ratio? {
  if @phosphate_ug_l == 0 { return none }
  Ratio {
    numerator: @sodium_ug_l * phosphate_mg_per_mole,
    denominator: @phosphate_ug_l * sodium_mg_per_mole,
  }
}

// For claims: this has the sign of `ratio - numerator / denominator`. The ratio is
// (sodium / 22.990) / (phosphate / 94.971), and the masses are written out again here so that a
// slip in the code's doesn't change both.
spec fn ratio_minus(reading: Reading, numerator: Int, denominator: Int) -> Int {
  reading.sodium_ug_l * 94_971 * denominator - numerator * reading.phosphate_ug_l * 22_990
}

// The ratio for people to read. Nothing is decided by it.
pub fn Reading.shown_ratio(self) -> Thousandths? {
  claim never panics
  claim (result is none) == (@phosphate_ug_l == 0)

  // It's the nearest thousandth, and a half is rounded up.
  claim if result is some(shown) {
    ratio_minus(self, 2 * shown.units - 1, 2000) >= 0
      and ratio_minus(self, 2 * shown.units + 1, 2000) < 0
  }

  ratio = try @ratio()
  Thousandths.units((2000 * ratio.numerator + ratio.denominator) / (2 * ratio.denominator))
}

// ## The bands

// No band can pass free caustic, or water that isn't alkaline.
pub type RatioLimit = Hundredths where 0 < it <= 3, "must be above 0 and at most 3.00"
pub type PhLimit = Hundredths where 7 < it <= 14, "must be above 7.00 and at most 14.00"

// A value that's exactly on a limit is inside the band.
pub data Band is Json, Row {
  ratio_min: RatioLimit,
  ratio_max: RatioLimit,
  ph_min: PhLimit,
  ph_max: PhLimit,
}

// A bracket runs from its own pressure up to, but not including, the next one's.
pub data Bracket is Json { from_kpa: Kilopascals, band: Band }

// Brackets as someone has sent them, before they're compared with each other.
pub type Proposal = List<Bracket> where 1 <= it.size <= 20, "must have 1 to 20 entries"

// Only these can judge a sample.
pub type Brackets = Proposal where every at in 0..it.size { flaw_at(it, at) is none }

// What can be wrong with one bracket, and which of its fields that's about.
pub table Flaw  | field: Str       | reason: Literal {
  not_from_zero | "from_kpa"       | "must be 0 in the first bracket"
  not_rising    | "from_kpa"       | "must be higher than in the bracket before"
  empty_ratio   | "band.ratio_min" | "must be below ratio_max"
  empty_ph      | "band.ph_min"    | "must be below ph_max"
  wider_ratio   | "band"           | "ratio_min to ratio_max is wider than in the bracket before"
  wider_ph      | "band"           | "ph_min to ph_max is wider than in the bracket before"
}

fn flaw_at(proposal: Proposal, at: Size) -> Flaw? {
  require at < proposal.size

  Bracket { from_kpa, band } = proposal[at]
  if band.ratio_min >= band.ratio_max { return :empty_ratio }
  if band.ph_min >= band.ph_max { return :empty_ph }
  if at == 0 {
    return if from_kpa == 0 { none } else { :not_from_zero }
  }

  before = proposal[at - 1]
  if from_kpa <= before.from_kpa { return :not_rising }
  if band.ratio_width() > before.band.ratio_width() { return :wider_ratio }
  if band.ph_width() > before.band.ph_width() { return :wider_ph }
  none
}

fn Band.ratio_width(self) -> Hundredths { @ratio_max - @ratio_min }
fn Band.ph_width(self) -> Hundredths { @ph_max - @ph_min }

// For claims, so that they share no helper with the code.
spec fn has_room(band: Band) -> Bool {
  band.ratio_min < band.ratio_max and band.ph_min < band.ph_max
}

spec fn is_no_wider(band: Band, other: Band) -> Bool {
  band.ratio_max.units - band.ratio_min.units <= other.ratio_max.units - other.ratio_min.units
    and band.ph_max.units - band.ph_min.units <= other.ph_max.units - other.ph_min.units
}

pub data FlawedBracket { at: Size, flaw: Flaw }

pub fn accept(take proposal: Proposal) -> Brackets {
  claim succeeds
    == (proposal[0].from_kpa == 0
      and (every bracket in proposal { has_room(bracket.band) })
      and every at in 1..proposal.size {
        proposal[at - 1].from_kpa < proposal[at].from_kpa
          and is_no_wider(proposal[at].band, proposal[at - 1].band)
      })

  claim if succeeds { result == proposal }

  for at in 0..proposal.size {
    if flaw_at(proposal, at) is some(flaw) { fail FlawedBracket { at, flaw } }
  }

  proposal
}

// These apply until a plant's first table starts. The database checks new samples against its own
// copy, in database.stet.
pub const stand_ins: Brackets = [
  bracket(0, 2.20, 3.00, 9.00, 10.50),
  bracket(6_000, 2.30, 2.90, 9.10, 10.20),
  bracket(10_000, 2.30, 2.80, 9.10, 9.90),
  bracket(14_000, 2.40, 2.70, 9.10, 9.70),
  bracket(18_000, 2.40, 2.60, 9.20, 9.50),
]

pub fn bracket(
  from_kpa: Kilopascals,
  ratio_min: RatioLimit,
  ratio_max: RatioLimit,
  ph_min: PhLimit,
  ph_max: PhLimit,
) -> Bracket {
  Bracket { from_kpa, band: Band { ratio_min, ratio_max, ph_min, ph_max } }
}

spec fn is_in_bracket(brackets: [Bracket], pressure: Int, at: Int) -> Bool {
  0 <= at < brackets.size
    and brackets[at].from_kpa <= pressure
    and (at == brackets.size - 1 or pressure < brackets[at + 1].from_kpa)
}

pub proof fn every_pressure_has_a_bracket(brackets: Brackets, pressure: Kilopascals) {
  claim any at in 0..brackets.size { is_in_bracket(brackets, pressure, at) }
}

fn band_at(brackets: Brackets, pressure: Kilopascals) -> Band {
  claim every at in 0..brackets.size {
    if is_in_bracket(brackets, pressure, at) { result == brackets[at].band }
  }

  // No band is empty, which would flag every sample.
  claim has_room(result)

  var at = brackets.size - 1
  while at > 0 and pressure < brackets[at].from_kpa { at -= 1 }
  brackets[at].band
}

pub proof fn more_pressure_never_widens_the_band(
  brackets: Brackets,
  lower: Kilopascals,
  higher: Kilopascals,
) {
  require lower <= higher
  claim is_no_wider(band_at(brackets, higher), band_at(brackets, lower))
}

// A plant's own bands may slide, but each stand-in is inside the one before.
pub proof fn the_stand_ins_never_slide(lower: Kilopascals, higher: Kilopascals) {
  require lower <= higher
  claim band_at(stand_ins, lower).ratio_min <= band_at(stand_ins, higher).ratio_min
  claim band_at(stand_ins, lower).ratio_max >= band_at(stand_ins, higher).ratio_max
  claim band_at(stand_ins, lower).ph_min <= band_at(stand_ins, higher).ph_min
  claim band_at(stand_ins, lower).ph_max >= band_at(stand_ins, higher).ph_max
}

// ## Judging a sample

// Where a value lies, next to its limits. Only a ratio can be undefined.
pub type Level = low | within | high | undefined
pub Level is Json
pub Level is Row

pub data Verdict is Row { band: Band, ratio_level: Level, ph_level: Level, out_of_band: Bool }

pub fn judge(brackets: Brackets, reading: Reading) -> Verdict {
  claim never panics
  claim result.band == band_at(brackets, reading.pressure_kpa)
  claim result.out_of_band
    == not (reading.phosphate_ug_l > 0
      and ratio_minus(reading, result.band.ratio_min.units, 100) >= 0
      and ratio_minus(reading, result.band.ratio_max.units, 100) <= 0
      and result.band.ph_min <= reading.ph <= result.band.ph_max)

  // The levels say which way it's out, so that nobody corrects the dose in the wrong direction.
  claim (result.ratio_level is :undefined) == (reading.phosphate_ug_l == 0)
  claim if reading.phosphate_ug_l > 0 {
    (result.ratio_level is :low) == (ratio_minus(reading, result.band.ratio_min.units, 100) < 0)
      and (result.ratio_level is :high)
        == (ratio_minus(reading, result.band.ratio_max.units, 100) > 0)
  }

  claim (result.ph_level is :low) == (reading.ph < result.band.ph_min)
  claim (result.ph_level is :high) == (reading.ph > result.band.ph_max)
  claim result.ph_level is not :undefined

  // Whatever the bands are, free caustic never passes. That's more sodium than Na3PO4 has.
  claim if ratio_minus(reading, 3, 1) > 0 { result.out_of_band }

  // Nor does water that isn't alkaline.
  claim if reading.ph <= 7 { result.out_of_band }

  band = band_at(brackets, reading.pressure_kpa)
  ratio_level = if reading.ratio() is some(ratio) { band.ratio_level(ratio) } else { :undefined }
  ph_level = band.ph_level(reading.ph)
  Verdict {
    band,
    ratio_level,
    ph_level,
    out_of_band: ratio_level is not :within or ph_level is not :within,
  }
}

fn Band.ratio_level(self, ratio: Ratio) -> Level {
  if 100 * ratio.numerator < @ratio_min.units * ratio.denominator { return :low }
  if 100 * ratio.numerator > @ratio_max.units * ratio.denominator { return :high }
  :within
}

fn Band.ph_level(self, ph: Ph) -> Level {
  if ph < @ph_min { :low } else if ph > @ph_max { :high } else { :within }
}

// Under the stand-ins, water that's flagged at one pressure is flagged at every higher one.
pub proof fn more_pressure_never_clears_a_flag(reading: Reading, higher: Kilopascals) {
  require higher >= reading.pressure_kpa
  claim if judge(stand_ins, reading).out_of_band {
    judge(stand_ins, Reading { ..reading, pressure_kpa: higher }).out_of_band
  }
}
