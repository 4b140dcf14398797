// Reads the fields that take a weight by itself, such as "850" or "2 lb".
import ./measure { Measure, Quantity }
import ./micros { Micros }
import ./typed_line

// A number with no unit is in grams. Each field has its own limits to check.
pub fn read(typed: Str) -> Micros? {
  line = typed_line.read(typed)
  if not line.words.is_empty() { return none }
  count = try line.quantity
  unit = line.unit else return count
  try Measure { quantity: try Quantity.of(count), unit: unit.to_unit() }.as_weight()
}
