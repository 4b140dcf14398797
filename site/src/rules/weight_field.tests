import ../samples/foods
import ./micros { one }

expect read(each("850", "850 g", "0.85kg")) == 850 * one
expect read("2 lb") == 907_184_740
expect read(each("", "g", "2 cups", "1 l", "2 whole", "1 lb 4 oz")) is none

// A pasted line with this number would wait.
expect read("1.250 g") == 1_250_000

test "a weight is the same in whichever field it's typed" (thousandths: u16) {
  number = micros.exact_text((Int(thousandths) + 1) * 1000)
  typed = "{number} {each("", "g", "kg", "oz", "lb")}"
  salmon = foods.named("Salmon")
  in_recipe = typed_line.measure_for(typed_line.read("{typed} salmon"), salmon)?.weigh(salmon)
  expect in_recipe is not none and read(typed) == in_recipe
}
