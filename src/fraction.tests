fn fraction(top: Int, bottom: Int) -> Fraction {
  Fraction { top: Integer.from_int(top), bottom: Integer.from_int(bottom) }
}

fn six_digits(top: Int, bottom: Int) -> Text { fraction(top, bottom).to_significant(6) }

test six_digits {
  0, 7                           => "0"
  20, 1                          => "20"
  -210, 11                       => "-19.0909"
  -210_000_000, 11               => "-19090900"
  -210, 11_000_000_000           => "-0.0000000190909"
  1, 1_000                       => "0.001"
  1_999_999_999_999_998, 1       => "2000000000000000"
  1_000_005, 1_000_000           => "1.00001"
  -1_000_005, 1_000_000          => "-1.00001"
  9_999_995, 10_000_000          => "1"
  9_999_994, 10_000_000          => "0.999999"
  1_999_999, 2                   => "1000000"
  1_000_004_999_999_999_999, 100 => "10000000000000000"
}

fn one_place(top: Int, bottom: Int) -> Text { fraction(top, bottom).to_fixed(1) }

test one_place {
  0, 1      => "0.0"
  49, 1_000 => "0.0"
  1, 20     => "0.1"
  25, 4     => "6.3"
  39, 1     => "39.0"
  1_999, 20 => "100.0"
}

test "six digits are within half a unit of the sixth" (top: i32, bottom: u32, power: i8) {
  if bottom == 0 { return }

  exact = fraction(top, bottom).shifted(Int(power) / 4)
  text = exact.to_significant(6)
  size = exact.top.divide_to_float(exact.bottom) else panic("it fits")
  written = text.to_float() else panic("it's a number")
  expect text.replace(".", "").trim_chars(ascii_set("-0")).size <= 6
  expect (written - size).abs() <= 0.500001 * F64(10).pow(size.abs().log10().floor() - 5.0)
}
