test "numbers are read exactly" {
  expect Ratio.parse("12") == Ratio.of(12)
  expect Ratio.parse("0.10") == Ratio.of(1, 10)
  expect Ratio.parse("1,250.75") == Ratio.of(5003, 4)
  expect Ratio.parse("1,000,000") == Ratio.of(1_000_000)

  long = "123456789012345678901234567890.000000000000000000001"
  expect Ratio.parse(long)?.exact() == long
}

test "a number that could be misread is refused" {
  text = each("", ".", "5.", ".5", "-5", "+5", "12,5", "0,125", "1234,567", "1,00", "1.2.3", "1e3")
  expect Ratio.parse(text) is none
}

test "rounding keeps three digits, and is marked" {
  expect Ratio.of(0).rounded() == "0"
  expect Ratio.of(1000).rounded() == "1000"
  expect Ratio.of(25, 2).rounded() == "12.5"
  expect Ratio.of(2000, 3).rounded() == "~666.7"
  expect Ratio.of(255, 4).rounded() == "~63.8"
  expect Ratio.of(4, 3).rounded() == "~1.33"
  expect Ratio.of(1, 30_000).rounded() == "~0.0000333"
  expect Ratio.of(99_999, 1000).rounded() == "~100"
}

test "an exact figure is a decimal or a fraction" {
  expect Ratio.of(255, 4).exact() == "63.75"
  expect Ratio.of(4000, 6).exact() == "2000/3"
  expect Ratio.of(100).exact() == "100"
}

test "a decimal reads back as itself" (units: u32, places: u8) {
  number = Ratio(Integer.from_int(units), power_of_ten(places))
  expect Ratio.parse(number.exact()) == number
}

test "a rounded figure is within 0.05, and has a ~ unless it's exact" (top: u32, bottom: u16) {
  number = Ratio.of(top, Int(bottom) + 1)
  text = number.rounded()
  shown = Ratio.parse(text.trim_prefix("~")) else panic("it's a number")
  expect shown.distance(number).compare(Ratio.of(1, 20)) <= 0
  expect text.starts_with("~") == (shown != number)
  expect shown.is_zero() == number.is_zero()
}
