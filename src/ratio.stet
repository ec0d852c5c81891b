// Exact fractions of any size. A figure is rounded only on its way to becoming text.
import big { Integer }
import system

// The fields are private, so that a Ratio is always in lowest terms and `==` compares values.
pub type Ratio { pub readonly numerator: Integer, pub readonly denominator: Integer }
  where not denominator.negative and not denominator.is_zero()

// Whether this is `part` over `whole`. It's multiplied out, so that nothing is divided.
pub spec fn Ratio.is_quotient(self, part: Int, whole: Int) -> Bool {
  part * @denominator.value() == @numerator.value() * whole
}

pub spec fn Ratio.is_at_most(self, part: Int, whole: Int) -> Bool {
  @numerator.value() * whole <= part * @denominator.value()
}

pub spec fn Ratio.is_at_least(self, part: Int, whole: Int) -> Bool {
  @numerator.value() * whole >= part * @denominator.value()
}

// Whether `part` over `whole` differs from this by no more than `margin`. It's multiplied out too.
pub spec fn Ratio.is_within(self, margin: Ratio, part: Int, whole: Int) -> Bool {
  error = (part * @denominator.value() - @numerator.value() * whole) * margin.denominator.value()
  allowed = whole * (margin.numerator.value() * @denominator.value())
  -allowed <= error <= allowed
}

// With no margin, a figure is exact.
pub proof fn Ratio.is_exact_without(self, margin: Ratio, part: Int, whole: Int) {
  require margin.numerator.value() == 0

  claim @is_within(margin, part, whole) == @is_quotient(part, whole)
}

pub fn Ratio.new(numerator: Integer, denominator: Integer) -> Ratio {
  require denominator.sign() > 0
  claim result.is_quotient(numerator.value(), denominator.value())

  common = gcd(numerator, denominator)
  Ratio {
    numerator: divide_exactly(numerator, common),
    denominator: divide_exactly(denominator, common),
  }
}

pub fn Ratio.of(numerator: Int, denominator: Int = 1) -> Ratio {
  Ratio(Integer.from_int(numerator), Integer.from_int(denominator))
}

pub fn gcd(a: Integer, b: Integer) -> Integer {
  claim result.value() >= 0

  a.magnitude.gcd(b.magnitude).to_integer()
}

// `big` doesn't prove that a gcd divides its arguments, so this makes sure that nothing is left
// over.
pub fn divide_exactly(dividend: Integer, divisor: Integer) -> Integer {
  claim divisor.value() != 0 and result.value() * divisor.value() == dividend.value()

  division = dividend.div_rem_truncated(divisor) else panic("the divisor isn't zero")
  if not division.remainder.is_zero() { panic("the divisor is a factor") }
  take division.quotient
}

pub fn Ratio.is_zero(self) -> Bool { @numerator.is_zero() }

pub fn Ratio.is_hundred(self) -> Bool { @numerator.compare(@denominator.mul_int(100)) == 0 }

// Returns -1, 0 or 1, as this is less than, equal to or greater than `other`.
pub fn Ratio.compare(self, other: Ratio) -> Int {
  @numerator.mul(other.denominator).compare(other.numerator.mul(@denominator))
}

pub fn Ratio.plus(self, other: Ratio) -> Ratio {
  sum = @numerator.mul(other.denominator).add(other.numerator.mul(@denominator))
  Ratio(sum, @denominator.mul(other.denominator))
}

pub fn Ratio.times(self, other: Ratio) -> Ratio {
  Ratio(@numerator.mul(other.numerator), @denominator.mul(other.denominator))
}

pub fn Ratio.distance(self, other: Ratio) -> Ratio {
  difference = @numerator.mul(other.denominator).sub(other.numerator.mul(@denominator))
  Ratio(difference.abs(), @denominator.mul(other.denominator))
}

fn power_of_ten(exponent: Size) -> Integer { Integer.from_int(10).pow(exponent) }

fn is_digits(text: Str) -> Bool {
  not text.is_empty() and text.bytes.all(byte => byte.is_digit())
}

// Commas have to mark thousands, so that a decimal comma, as in 12,5 or 0,125, isn't misread.
fn is_whole_number(text: Str) -> Bool {
  (first, rest) = text.cut(',')
  groups = rest else return is_digits(first)
  is_digits(first)
    and first.size <= 3
    and not first.starts_with("0")
    and groups.split(',').all(group => group.size == 3 and is_digits(group))
}

// Reads a number with no sign, such as 12, 0.5 or 1,250.75.
pub fn Ratio.parse(text: Str) -> Ratio? {
  (whole, after_point) = text.cut('.')
  decimals = after_point else "0"
  if not is_whole_number(whole) or not is_digits(decimals) { return none }

  digits = try Integer.parse_decimal(whole.replace(",", "") + decimals, system.no_limit)
  Ratio(digits, power_of_ten(decimals.size))
}

fn Ratio.with_places(self, places: Size, rounding: Round = :half_up) -> Text {
  require not @numerator.negative

  units = @numerator.mul(power_of_ten(places)).div_rounded(@denominator, rounding)
    else panic("the denominator isn't zero")
  digits = units.decimal().pad_start(places + 1, '0')
  point = digits.size - places
  "{digits[..point]}.{digits[point..]}".without_trailing_zeros()
}

fn Ratio.fits_places(self, places: Size) -> Bool {
  gcd(power_of_ten(places), @denominator) == @denominator
}

// Writes the number in full: as a decimal if that ends, or else as a fraction.
pub fn Ratio.exact(self) -> Text {
  // If the decimal ends, it has no more places than the denominator has twos or fives.
  places = @denominator.magnitude.bit_length()
  if @fits_places(places) { @with_places(places) } else { "{@numerator}/{@denominator}" }
}

// Rounds to one decimal place, or to three digits if that's more, so that a small amount never
// looks like none. A ~ says that something was rounded off.
pub fn Ratio.rounded(self, rounding: Round = :half_up) -> Text {
  if @is_zero() { return "0" }

  var places: Size = 1
  while @numerator.mul(power_of_ten(places)).compare(@denominator.mul_int(100)) < 0 { places += 1 }
  text = @with_places(places, rounding)
  if @fits_places(places) { text } else { "~{text}" }
}
