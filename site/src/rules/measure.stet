// Turns a recipe's measures, such as "2 tbsp" or "3 cloves", into weights.
import ./food { Food, Piece, Weight }
import ./micros { Micros, one }
import ./quantity

pub type Unit = g | kg | oz | lb | tsp | tbsp | cup | ml | piece

pub type Quantity = Int where 1 <= it <= 100_000 * one

pub data Measure { quantity: Quantity, unit: Unit }

// A US cup.
const ml_in_a_cup = 236_588_237

// Returns a weight, and how many of the unit weigh that much. It's none if the table doesn't say.
// Only the units of weight need no food.
fn rate(unit: Unit, food: read Food?) -> (Micros, Quantity)? {
  match unit {
    :g => (one, one)
    :kg => (1000 * one, one)
    :oz => (453_592_370, 16 * one)
    :lb => (453_592_370, one)
    :tsp => (try food?.cup_weight, 48 * one)
    :tbsp => (try food?.cup_weight, 16 * one)
    :cup => (try food?.cup_weight, one)
    :ml => (try food?.cup_weight, ml_in_a_cup)
    :piece => (try food?.piece_weight, one)
  }
}

pub fn units_for(food: Food) -> List<Unit> { Unit.all.filter(unit => rate(unit, food) is not none) }

// The US units by their definitions, apart from `rate`. It's 0 if the table doesn't say.
spec fn exact_weight(measure: Measure, food: Food) -> Int {
  (count, cup) = (measure.quantity, food.cup_weight else 0)
  match measure.unit {
    :g => count
    :kg => count * 1000
    :oz => count * 28_349_523_125 / 1_000_000_000
    :lb => count * 45_359_237 / 100_000
    :tsp => count * cup / (48 * one)
    :tbsp => count * cup / (16 * one)
    :cup => count * cup / one
    :ml => count * cup / 236_588_237
    :piece => count * (food.piece_weight else 0) / one
  }
}

// It's none if the food can't be measured in this unit, or the weight is out of range.
pub fn Measure.weigh(self, food: Food) -> Weight? {
  spec exact = exact_weight(self, food)
  claim if 1 <= exact <= 100_000 * one { result == exact } else { result is none }

  (weight, count) = try rate(@unit, food)
  Weight.of(micros.scale(weight, @quantity, count))
}

// It's none unless this is in a unit of weight, and in range.
pub fn Measure.as_weight(self) -> Weight? {
  (weight, count) = try rate(@unit, none)
  Weight.of(micros.scale(weight, @quantity, count))
}

// Says a weight in another unit, to about three figures.
pub fn Measure.near(weight: Weight, unit: Unit, food: Food) -> Measure? {
  (rate_weight, count) = try rate(unit, food)
  exact = try Quantity.of(i128(weight) * i128(count) / i128(rate_weight))
  var step = one
  while step > 1 and exact < 100 * step { step /= 10 }
  Measure { quantity: (exact + step / 2) / step * step, unit }
}

pub fn Unit.quantity_text(self, count: Micros) -> Text {
  if self is :g | :kg | :ml { micros.exact_text(count) } else { quantity.fraction_text(count) }
}

pub fn Measure.quantity_text(self) -> Text { @unit.quantity_text(@quantity) }

// `piece` is the kind that's counted, if the unit is a piece.
pub fn Measure.unit_text(self, piece: Piece) -> Text {
  is_several = @quantity > one
  match @unit {
    :piece => if is_several { piece.plural } else { piece.singular }
    :cup if is_several => "cups"
    else => @unit.name
  }
}

pub fn Measure.text(self, piece: Piece) -> Text { "{@quantity_text()} {@unit_text(piece)}" }
