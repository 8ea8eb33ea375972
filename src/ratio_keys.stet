// The database compares decimals, and most ratios never end. So a search goes by a ratio's *key*,
// which is its first 18 places. That's enough to tell any two ratios apart, since concentrations
// are limited. A number in a filter may have far more places, so it's given a key too.
import decimal { Unbounded }
import ./chemistry { MicrogramsPerLitre, phosphate_mg_per_mole, sodium_mg_per_mole }

const places = 18
const key_of_one: i128 = 1_000_000_000_000_000_000  // Here a key counts units of its last place.

// With no phosphate, this stands for something above every ratio.
data Water { sodium: MicrogramsPerLitre, phosphate: MicrogramsPerLitre }

fn Water.key(self) -> i128 {
  require @phosphate > 0

  key_of_one * @sodium * phosphate_mg_per_mole / (@phosphate * sodium_mg_per_mole)
}

// For claims: this has the sign of the first's ratio minus the second's. The masses cancel out.
spec fn cross(first: Water, second: Water) -> Int {
  first.sodium * second.phosphate - second.sodium * first.phosphate
}

pub proof fn keys_are_in_the_order_of_the_ratios(first: Water, second: Water) {
  require first.phosphate > 0 and second.phosphate > 0
  claim if cross(first, second) == 0 { first.key() == second.key() }
  claim if cross(first, second) > 0 { first.key() > second.key() + 1 }

  keys_differ_by(0, first, second)
  keys_differ_by(0, second, first)
  keys_differ_by(2, first, second)
}

// Different ratios are at least 4.13 / (one phosphate * the other) apart, which is over four units.
proof fn keys_differ_by(gap: Int, first: Water, second: Water) {
  require first.phosphate > 0 and second.phosphate > 0 and 0 <= gap <= 2
  claim if 2 * cross(first, second) >= gap { first.key() >= second.key() + gap }

  spec scale = key_of_one * 94_971
  if 2 * cross(first, second) >= gap {
    prove (second.key() + gap) * second.phosphate * 22_990 * first.phosphate
      <= scale * first.sodium * second.phosphate
  }
}

// No numeric field has more than two places, so a filter can compare one with the key as it is.
pub proof fn a_key_compares_with_a_field_as_the_ratio_does(water: Water, hundredths: Int) {
  require water.phosphate > 0

  spec excess = 100 * water.sodium * 94_971 - hundredths * water.phosphate * 22_990
  claim (100 * water.key() > hundredths * key_of_one) == (excess > 0)
  claim (100 * water.key() < hundredths * key_of_one) == (excess < 0)
}

// Returns none if no sample could have that much.
fn Water.plus(self, times: Int, other: Water) -> Water? {
  Water {
    sodium: try MicrogramsPerLitre.of(@sodium + times * other.sodium),
    phosphate: try MicrogramsPerLitre.of(@phosphate + times * other.phosphate),
  }
}

proof fn between_takes_both(low: Water, water: Water, high: Water) {
  require cross(high, low) == 1
  claim if cross(water, low) > 0 and cross(high, water) > 0 {
    water.sodium >= low.sodium + high.sodium and water.phosphate >= low.phosphate + high.phosphate
  }

  // It's a mixture of whole multiples of the two.
  prove water.sodium == low.sodium * cross(high, water) + high.sodium * cross(water, low)
  prove water.phosphate == low.phosphate * cross(high, water) + high.phosphate * cross(water, low)
}

// The highest ratio that a sample could have, of those whose key is at most `limit`. This is a
// Stern-Brocot search: any ratio between `low` and `high` takes at least the two added together.
fn highest_up_to(limit: i128) -> Water {
  require limit >= 0
  claim result.phosphate > 0 and result.key() <= limit
  claim every water: Water {
    if water.phosphate > 0 and cross(water, result) > 0 { water.key() > limit }
  }

  var low = Water { sodium: 0, phosphate: 1 }, high = Water { sodium: 1, phosphate: 0 }, stride = 1
  loop {
    invariant stride >= 1 and cross(high, low) == 1
    invariant high.phosphate == 0 or high.key() > limit

    if low.plus(stride, high) is some(higher) and higher.key() <= limit {
      low = higher
      stride *= 2
    } else if high.plus(stride, low) is some(lower) and lower.key() > limit {
      high = lower
      stride *= 2
    } else if stride > 1 {
      stride /= 2
    } else {
      prove every water: Water {
        if water.phosphate > 0 and cross(water, low) > 0 { water.key() > limit }
      } by {
        between_takes_both(low, water, high)
        if water.phosphate > 0 and high.phosphate > 0 {
          keys_are_in_the_order_of_the_ratios(water, high)
        }
      }

      return low
    }
  }
}

// The ratio by long division, with a final 1 if it hasn't ended. So it compares with any number of
// up to `count` places as the exact fraction does.
fn Water.written_out(self, count: Int) -> Unbounded {
  (dividend, divisor) = (@sodium * phosphate_mg_per_mole, @phosphate * sodium_mg_per_mole)
  var text = "{dividend / divisor}.", rest = dividend % divisor
  for _ in 0..count {
    text.add_int(10 * rest / divisor)
    rest = 10 * rest % divisor
  }

  if rest > 0 { text.push('1') }
  Unbounded.read(text) else panic("that's a number")
}

// The first `count` digits as a whole number, with zeros after them if there aren't enough.
fn leading(digits: Str, count: Int) -> i128 {
  var total: i128 = 0
  for at in 0..count {
    total = 10 * total + if digits.get(at) is some(digit) { digit - '0' } else { 0 }
  }

  total
}

// Returns a number that each ratio's key is above, below or equal to, just as the exact ratio is to
// `number`. Keys are more than a unit apart, so there's room on both sides of each.
pub fn key_for(number: Unbounded) -> Unbounded {
  if number.is_negative { return Unbounded.of_int(-1) }
  if number.size().0 > 10 { return Unbounded.of_int(10_000_000_000) }  // No ratio is half of that.

  text = number.text()
  (digits, power) = decimal.split(text)?.significant() else panic("that's a number")
  nearest = highest_up_to(leading(digits, digits.size + power + places))

  // If the number has more places than this, it starts with so many zeros that `nearest` is 0.
  side = number.compare(nearest.written_out(places + digits.size)).sign()
  Unbounded.read(decimal.text(nearest.key() + side, places)) else panic("that's a number")
}
