expect parse(each("1.5", "1,5", "1 1/2", "1½", " 1 ½ ", "3/2")) == 1_500_000
expect parse(each(".25", "0,250", "¼", "0.2500009")) == 250_000
expect parse(each("1,250", "1250", "1250.", "1,250.0")) == 1250 * one

expect parse(each("", ".", "-1", "1/0", "a pinch", "1 2", "1.2.3", "1e3", "½2", "9999999999"))
  is none

expect fraction_text(333_333) == "⅓"
expect fraction_text(2_750_000) == "2¾"
expect fraction_text(2_700_000) == "2.7"
expect fraction_text(3 * one) == "3"

test "a quantity reads back as it was written" (whole: u16, millionths: u32) {
  quantity = Int(whole) * one + each(Int(millionths) % one, 666_666, 125_000)
  expect parse(fraction_text(quantity)) == quantity
  expect parse(micros.exact_text(quantity)) == quantity
}
