expect scale(10, 1, 3) == 3
expect scale(100_000_000 * one, 50_000 * one, 100_000 * one) == 50_000_000 * one
expect share(10, 0, 0) == 0

expect [453_592_370, 453_600_000].map(it => down_to_a_tenth(it)) == [453_500_000, 453_600_000]
expect [49_999, 50_000].map(it => to_nearest_tenth(it)) == [0, 100_000]

expect whole_text(1_249_500_000) == "1,250"
expect whole_text(499_999) == "0"
expect tenths_text(11_950_000) == "12.0"
expect tenths_text(1_234_549_999) == "1,234.5"
expect exact_text(125_000) == "0.125"
expect exact_text(1200 * one) == "1200"

expect grams_text(0) == "0 g"
expect grams_text(13_500_000) == "13.5 g"
expect grams_text(99_960_000) == "100 g"
expect grams_text(1_453_592_370) == "1,454 g"

test "a figure is shown as the nearest one of its size" (thousandths: u32, millionths: u16) {
  amount = Int(thousandths) * 1000 + Int(millionths)
  expect error_in(whole_text(amount), amount) <= one / 2
  expect error_in(tenths_text(amount), amount) <= one / 20
}

fn error_in(shown: Str, amount: Int) -> Int {
  number = shown.replace(",", "").to_float() else panic("a figure is a number")
  millionths = (number * 1e6).round().to_int() else panic("it's in range")
  (millionths - amount).abs()
}
