// Numbers that are never rounded until they're shown.
import big { Integer }

// A number that a teacher writes, such as the 0.9 in "r >= 0.9".
pub type Target = Decimal(6)

const units_in_one = 1_000_000

pub type Side = below | equal | above

// The number `numerator / √radicand`. Counts, means, slopes and correlations all have this form.
pub type Exact { pub readonly numerator: Integer, pub readonly radicand: Integer }
  claim @radicand.value() > 0

// Returns `numerator / √(left × right)`.
pub fn over_root(numerator: i128, left: i128, right: i128) -> Exact {
  require left > 0 and right > 0
  claim result.numerator.value() == numerator and result.radicand.value() == left * right

  Exact {
    numerator: Integer.from_i128(numerator),
    radicand: Integer.from_i128(left).mul(Integer.from_i128(right)),
  }
}

pub fn ratio(numerator: i128, denominator: i128) -> Exact {
  require denominator > 0

  over_root(numerator, denominator, denominator)
}

// Squaring a number and keeping its sign gets rid of a root, and leaves numbers in their order.
pub spec fn signed_square(number: Int) -> Int {
  if number < 0 { -(number * number) } else { number * number }
}

// Says which side of `target` this number is on.
pub fn Exact.side_of(self, target: Target) -> Side {
  // Both sides of `numerator / √radicand < units / 1,000,000`, multiplied out and squared.
  spec ours = signed_square(@numerator.value() * 1_000_000)
  spec theirs = signed_square(target.units) * @radicand.value()
  claim (result is :below) == (ours < theirs) and (result is :above) == (ours > theirs)

  scaled = @numerator.mul_int(units_in_one)
  units = Integer.from_int(target.units)
  order = scaled.mul(scaled.abs()).compare(units.mul(units.abs()).mul(@radicand))
  if order < 0 { :below } else if order > 0 { :above } else { :equal }
}

// Rounds to this many decimal places, with halves going away from zero. A negative number keeps its
// sign even if its digits are all 0, so a line that barely falls doesn't look flat.
pub fn Exact.rounded(self, places: Size) -> Text {
  require places <= 6

  // With t = ⌊2 × 10^places × |self|⌋, the rounded digits are ⌊(t + 1) / 2⌋.
  doubled = @numerator.mul_int(2 * 10.pow(places)).magnitude
  squared = doubled.mul(doubled).div_rem(@radicand.magnitude) else panic("a radicand is positive")
  digits = squared.quotient.sqrt().add(big.Nat.from_u64(1)).shr(1).decimal()
  var text = digits.pad_start(places + 1, '0')
  if places > 0 { text.insert(text.size - places, ".") }
  if @numerator.negative { "-{text}" } else { text }
}

// Like `rounded`, with a plus sign on a positive number. So only a true zero has no sign.
pub fn Exact.rounded_with_sign(self, places: Size) -> Text {
  require places <= 6

  if @numerator.sign() > 0 { "+{@rounded(places)}" } else { @rounded(places) }
}
