// Exact fractions of any size, for coefficients.
import big { Integer, Nat }
import system

// Fractions are kept in lowest terms, so `==` compares their values.
pub type Fraction { pub readonly numerator: Integer, pub readonly denominator: Integer }
  claim @denominator.value() > 0

// Says that a fraction is worth `numerator / denominator`.
pub spec fn Fraction.is_ratio(self, numerator: Int, denominator: Int) -> Bool {
  @numerator.value() * denominator == numerator * @denominator.value()
}

pub fn Fraction.whole(number: Int) -> Fraction {
  claim result.is_ratio(number, 1)

  Fraction { numerator: Integer.from_int(number), denominator: Integer.from_int(1) }
}

// Digits with an optional decimal point between them, such as "12" or "0.25".
pub spec fn is_decimal(text: [u8]) -> Bool {
  point = text.find('.') else text.size
  point > 0
    and point != text.size - 1
    and every at, byte in text { at == point or '0' <= byte <= '9' }
}

// Says that a fraction is worth a decimal's digits, divided by 10 for each one after the point.
pub spec fn Fraction.is_worth_decimal(self, text: [u8]) -> Bool {
  point = text.find('.') else return @is_ratio(value_of_digits(text, 10), 1)
  decimals = text[point + 1..]
  @is_ratio(value_of_digits(text[..point] + decimals, 10), big.power(10, decimals.size))
}

pub fn Fraction.parse_decimal(text: Str) -> Fraction? {
  claim (result is not none) == is_decimal(text)
  claim if result is some(number) { number.is_worth_decimal(text) }

  (whole_digits, after_point) = text.cut('.')
  if whole_digits.is_empty() or after_point == "" { return none }

  decimals = after_point else ""
  digits = try Nat.parse_decimal("{whole_digits}{decimals}", system.no_limit)
  in_lowest_terms(digits.to_integer(), Integer.from_int(10).pow(decimals.size))
}

pub fn Fraction.is_zero(self) -> Bool {
  claim result == @is_ratio(0, 1)

  @numerator.is_zero()
}

pub fn Fraction.is_negative(self) -> Bool {
  claim result == (@numerator.value() < 0)

  @numerator.sign() < 0
}

pub fn Fraction.negated(take self) -> Fraction {
  claim result.is_ratio(-(old self).numerator.value(), (old self).denominator.value())

  Fraction { numerator: @numerator.neg(), denominator: @denominator }
}

pub spec fn Fraction.is_sum(self, a: Fraction, b: Fraction) -> Bool {
  @is_ratio(
    a.numerator.value() * b.denominator.value() + b.numerator.value() * a.denominator.value(),
    a.denominator.value() * b.denominator.value(),
  )
}

pub fn Fraction.plus(self, other: Fraction) -> Fraction {
  claim result.is_sum(self, other)

  // Only what the denominators share can cancel. Reducing by just that is far quicker when a long
  // total meets a short fraction.
  common = common_divisor(@denominator, other.denominator)
  own_rest = divide_exactly(@denominator, common)
  other_rest = divide_exactly(other.denominator, common)
  reduced = in_lowest_terms(@numerator.mul(other_rest).add(other.numerator.mul(own_rest)), common)
  Fraction { ..reduced, denominator: reduced.denominator.mul(own_rest).mul(other_rest) }
}

pub fn Fraction.times(self, other: Fraction) -> Fraction {
  claim result.is_ratio(
    @numerator.value() * other.numerator.value(),
    @denominator.value() * other.denominator.value(),
  )

  // Reducing a long fraction is slow, and 1 or -1 leaves it in lowest terms.
  if other.denominator.to_int() == 1 and other.numerator.to_int() is some(1 | -1) {
    return Fraction { numerator: @numerator.mul(other.numerator), denominator: copy @denominator }
  }

  in_lowest_terms(@numerator.mul(other.numerator), @denominator.mul(other.denominator))
}

// Returns none unless the divisor is above zero.
pub fn Fraction.divided_by(self, divisor: Fraction) -> Fraction? {
  claim (result is not none) == (divisor.numerator.value() > 0)
  claim if result is some(quotient) {
    quotient.is_ratio(
      @numerator.value() * divisor.denominator.value(),
      @denominator.value() * divisor.numerator.value(),
    )
  }

  if divisor.is_zero() or divisor.is_negative() { return none }
  in_lowest_terms(@numerator.mul(divisor.denominator), @denominator.mul(divisor.numerator))
}

// Writes the fraction without its sign, as in "3" or "2/3".
pub fn Fraction.magnitude_text(self) -> Text {
  spec top = decimal(@numerator.value().abs())
  claim result
    == if @denominator.value() == 1 { top } else { top + "/" + decimal(@denominator.value()) }

  magnitude = @numerator.magnitude
  if @denominator.to_int() == 1 { "{magnitude}" } else { "{magnitude}/{@denominator}" }
}

fn in_lowest_terms(numerator: Integer, denominator: Integer) -> Fraction {
  proved require denominator.value() > 0
  claim result.is_ratio(numerator.value(), denominator.value())

  common = common_divisor(numerator, denominator)
  Fraction {
    numerator: divide_exactly(numerator, common),
    denominator: divide_exactly(denominator, common),
  }
}

fn common_divisor(a: Integer, b: Integer) -> Integer { a.magnitude.gcd(b.magnitude).to_integer() }

// The library's gcd isn't proved, so this checks that nothing is left over.
fn divide_exactly(number: Integer, divisor: Integer) -> Integer {
  claim result.value() * divisor.value() == number.value()

  division = number.div_rem_truncated(divisor) else panic("a common divisor is zero")
  if not division.remainder.is_zero() { panic("a common divisor leaves a remainder") }
  division.quotient
}
