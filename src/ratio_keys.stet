// The database compares decimals, and most ratios never end. So a search goes by a ratio's *key*,
// which is its first 18 places. That's enough to tell any two ratios apart, since concentrations
// are limited. A number in a filter may have far more places, so it's given a key too.
import decimal { Unbounded }
import ./chemistry { MicrogramsPerLitre, phosphate_mg_per_mole, sodium_mg_per_mole }

const places = 18
const key_of_one: i128 = 1_000_000_000_000_000_000  // Here a key counts units of its last place.

// With no phosphate, this stands for something above every ratio.
data Water { sodium: MicrogramsPerLitre, phosphate: MicrogramsPerLitre }

fn Water.key(self) -> i128 {
  require @phosphate > 0

  key_of_one * @sodium * phosphate_mg_per_mole / (@phosphate * sodium_mg_per_mole)
}

// Returns none if no sample could have that much.
fn Water.plus(self, times: Int, other: Water) -> Water? {
  Water {
    sodium: try MicrogramsPerLitre.of(@sodium + times * other.sodium),
    phosphate: try MicrogramsPerLitre.of(@phosphate + times * other.phosphate),
  }
}

// The highest ratio that a sample could have, of those whose key is at most `limit`. This is a
// Stern-Brocot search: any ratio between `low` and `high` takes at least the two added together.
fn highest_up_to(limit: i128) -> Water {
  var low = Water { sodium: 0, phosphate: 1 }, high = Water { sodium: 1, phosphate: 0 }, stride = 1
  loop {
    if low.plus(stride, high) is some(higher) and higher.key() <= limit {
      low = higher
      stride *= 2
    } else if high.plus(stride, low) is some(lower) and lower.key() > limit {
      high = lower
      stride *= 2
    } else if stride > 1 {
      stride /= 2
    } else {
      return low
    }
  }
}

// The ratio by long division, with a final 1 if it hasn't ended. So it compares with any number of
// up to `count` places as the exact fraction does.
fn Water.written_out(self, count: Int) -> Unbounded {
  (dividend, divisor) = (@sodium * phosphate_mg_per_mole, @phosphate * sodium_mg_per_mole)
  var text = "{dividend / divisor}.", rest = dividend % divisor
  for _ in 0..count {
    text.add_int(10 * rest / divisor)
    rest = 10 * rest % divisor
  }

  if rest > 0 { text.push('1') }
  Unbounded.read(text) else panic("that's a number")
}

// The first `count` digits as a whole number, with zeros after them if there aren't enough.
fn leading(digits: Str, count: Int) -> i128 {
  var total: i128 = 0
  for at in 0..count {
    total = 10 * total + if digits.get(at) is some(digit) { digit - '0' } else { 0 }
  }

  total
}

// Returns a number that each ratio's key is above, below or equal to, just as the exact ratio is to
// `number`. Keys are more than a unit apart, so there's room on both sides of each.
pub fn key_for(number: Unbounded) -> Unbounded {
  if number.is_negative { return Unbounded.of_int(-1) }
  if number.size().0 > 10 { return Unbounded.of_int(10_000_000_000) }  // No ratio is half of that.

  text = number.text()
  (digits, power) = decimal.split(text)?.significant() else panic("that's a number")
  nearest = highest_up_to(leading(digits, digits.size + power + places))

  // If the number has more places than this, it starts with so many zeros that `nearest` is 0.
  side = number.compare(nearest.written_out(places + digits.size)).sign()
  Unbounded.read(decimal.text(nearest.key() + side, places)) else panic("that's a number")
}
