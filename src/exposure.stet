// Exposure times, and bringing different exposures to one scale.
import ./average { Mean, fractions }

// One side of a shutter speed such as 1/2.5. The range keeps products of two exact.
type Number = Decimal(9)
type Term = Int where 1 <= it <= 1_000_000_000_000_000

// A time in seconds, in lowest terms, so that 0.5 and 1/2 are equal.
pub type Exposure { numerator: Term, denominator: Term }

// Reads seconds, such as 2, 0.004 or 1/250.
pub fn Exposure.read(text: Str) -> Exposure? {
  (above, below) = text.cut('/')
  numerator = try Term.of((try Number.read(above)).units)
  denominator = try Term.of((try Number.read(below else "1")).units)
  common = numerator.gcd(denominator)
  Exposure { numerator: numerator / common, denominator: denominator / common }
}

pub fn Exposure.text(self) -> Text {
  if @denominator == 1 { "{@numerator}" } else { "{@numerator}/{@denominator}" }
}

pub fn Exposure.seconds(self) -> F64 { F64(@numerator) / F64(@denominator) }

pub fn Exposure.is_longer_than(self, other: Exposure) -> Bool {
  // The claim on the order of bursts relies on this.
  claim result == (@numerator * other.denominator > other.numerator * @denominator)

  i128(@numerator) * other.denominator > i128(other.numerator) * @denominator
}

// How many times shorter than the longest an exposure can be.
pub const max_ratio = 4_000_000

pub const unit_gain = 65_536

// How many times longer the longest exposure is than another, in 65,536ths.
pub type Gain = Int where unit_gain <= it <= max_ratio * unit_gain

// Whether this is the nearest gain to the exact ratio.
pub spec fn Exposure.has_gain(self, longest: Exposure, gain: Int) -> Bool {
  above = longest.numerator * @denominator
  below = longest.denominator * @numerator
  (-below < 2 * (gain * below - unit_gain * above) <= below)
}

// Rounds halves up. Returns none if the exposures are too far apart.
pub fn Exposure.gain_to(self, longest: Exposure) -> Gain? {
  require not @is_longer_than(longest)
  claim if result is some(gain) { @has_gain(longest, gain) }
  claim (result is none)
    == (longest.numerator * @denominator > max_ratio * longest.denominator * @numerator)

  above = i128(longest.numerator) * @denominator
  below = i128(longest.denominator) * @numerator
  if above > below * max_ratio { return none }
  Int((2 * above * unit_gain + below) / (2 * below))
}

// The brightness of a pixel with too few usable values.
pub const marked = Int.min_value()

// Returns what the longest exposure would have measured above the black level, in `fractions`. It
// can be negative, since cutting off the noise below black would brighten the faint corona.
pub inline fn brightness(mean: Mean, black: u16, gain: Gain) -> Int {
  claim never panics
  claim result != marked

  // It's the nearest integer to the exact product.
  claim -unit_gain < 2 * (result * unit_gain - (mean - black * fractions) * gain) <= unit_gain

  // The longest exposure loses nothing, and no light above black vanishes in a shorter one.
  claim if gain == unit_gain { result == mean - black * fractions }
  claim (result > 0) == (mean > black * fractions)

  // A corrected mean times all of the gain could outgrow 64 bits, so the fraction goes separately.
  // Vectors multiply i32s more quickly than Ints.
  level: i32 = mean - i32(black) * fractions
  (whole, fraction) = (i32(gain / unit_gain), i32(gain % unit_gain))
  Int(level) * Int(whole) + ((Int(level) * Int(fraction) + unit_gain / 2) >> 16)
}
