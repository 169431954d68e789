fn decimal(text: Str) -> Ratio { from_decimal(text) else panic("a test's number is valid") }

test "decimals are exact" {
  expect decimal("0.1").plus(decimal("0.2")).plus(decimal("-0.3")).is_zero()
  expect decimal("30.1").plus(decimal("59.9")) == whole(90)
  expect whole(1).divided_by(whole(-3))?.times(whole(3)) == whole(-1)
  expect whole(1).divided_by(whole(0)) is none
}

test "a number is the same however it's written" {
  expect decimal(each("1500", "+1500.", "1500.000", "1.5e3", ".15E+4", "15000e-1")) == whole(1500)
  expect decimal(each("0", "-0.0", "0e99999999999999999999")) == whole(0)
}

test "anything but a number that a double can hold is refused" {
  expect from_decimal(each("", "-", ".", "1.2.3", "1e", "1,5", "0x10", "inf", "nan")) is none
  expect from_decimal(each("1e309", "1e-309", "1e-99999999999999999999")) is none
}

test "a product that's too large for a double is an infinity" {
  expect decimal("-1e200").times(decimal("1e200")).to_float() == -F64.infinity()
}

test "a double survives being read" (number: F64) {
  if number.is_finite() and number.abs() >= F64.smallest_normal() {
    expect decimal("{number}").to_float() == number
  }
}

test "arithmetic agrees with whole numbers of thousandths" (a: i32, b: i32) {
  (left, right) = (decimal("{a}e-3"), decimal("{b}e-3"))
  expect left.plus(right.negated()) == decimal("{Int(a) - b}e-3")
  expect left.times(right) == decimal("{Int(a) * b}e-6")
}

test "an angle is split at the nearest right angle" {
  expect whole(45).split_right_angles() == (0, whole(45))
  expect whole(-45).split_right_angles() == (3, whole(45))
  expect whole(-90).split_right_angles() == (3, whole(0))
  expect decimal("539.5").split_right_angles() == (2, decimal("-0.5"))
  expect decimal("9e300").split_right_angles() == (0, whole(0))
}

test "long numbers cancel to the same fraction" {
  long = decimal("0.{"123456789".repeat(40)}")
  other = decimal("7.{"31415".repeat(each(1, 20, 100))}")
  expect long.times(other).divided_by(long) == other
  expect long.plus(other).plus(long.negated()) == other
}
