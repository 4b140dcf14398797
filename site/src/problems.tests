import ./rules/micros { one }
import ./rules/weight_field

test "typing the limit that's shown is never too much, and is within 0.1 g of it" (there: u32) {
  shown = limit_text(:everything, there)
  if weight_field.read(shown) is some(typed) {
    expect typed <= there < typed + one / 10
  } else {
    // Nothing isn't a weight that can be discarded.
    expect shown == "0 g" and there < one / 10
  }
}
