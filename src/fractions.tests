fn number(text: Str) -> Fraction { Fraction.parse_decimal(text) else panic("not a number") }

fn ratio(numerator: Int, denominator: Int) -> Fraction {
  Fraction.whole(numerator).divided_by(Fraction.whole(denominator)) else panic("a bad divisor")
}

test "decimals are read exactly" {
  expect number("0.1").plus(number("0.2")) == number("0.3")
  expect number("0.250") == ratio(1, 4)
  expect number("007") == Fraction.whole(7)
  expect Fraction.parse_decimal(each("", ".", ".5", "5.", "1.2.3", "-1", "1e3")) is none
}

test "numbers outgrow 64 bits" {
  largest = number("18446744073709551615")
  expect largest.plus(largest).magnitude_text() == "36893488147419103230"
  expect largest.times(largest).magnitude_text() == "340282366920938463426481119284349108225"
  expect number("9".repeat(6000)).plus(number("1")).magnitude_text() == "1" + "0".repeat(6000)
}

test "a fraction is written in lowest terms" {
  expect ratio(-6, 4).magnitude_text() == "3/2"
  expect ratio(6, 3).magnitude_text() == "2"
  expect ratio(0, 5).magnitude_text() == "0"
}

test "a fraction is reduced even if it outgrows 64 bits" {
  expect number("0.5" + "0".repeat(40)) == ratio(1, 2)
  tiny = number("0.{"0".repeat(39)}5")
  expect tiny.plus(tiny).magnitude_text() == "1/1" + "0".repeat(39)
}

expect Fraction.whole(1).divided_by(Fraction.whole(0)) is none

type Denominator = Int where 1 <= it <= 1000

test "equal values are equal fractions" (a: i16, b: Denominator, c: i16, d: Denominator) {
  expect (ratio(a, b) == ratio(c, d)) == (a * d == c * b)
  expect ratio(a, b).plus(ratio(c, d)) == ratio(a * d + c * b, b * d)
  expect ratio(a, b).times(ratio(c, d)) == ratio(Int(a) * c, b * d)
  expect ratio(a, b).plus(ratio(a, b).negated()) == Fraction.whole(0)
}
