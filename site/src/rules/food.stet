// A row of the ingredient table: what 100 g of a food holds, and what a cup or a piece weighs.
import ./micros { Micros, one }

// `most` is as much as 100 g of anything can hold. Pure fat has a little over 900 kcal.
pub table Nutrient | label: Str      | noun: Str       | unit: Str | most: Int {
  energy           | "Calories"      | "calories"      | "kcal"    | 950
  fat              | "Fat"           | "fat"           | "g"       | 100
  saturated_fat    | "Saturated fat" | "saturated fat" | "g"       | 100
  carbohydrate     | "Carbohydrate"  | "carbohydrate"  | "g"       | 100
  fiber            | "Fiber"         | "fiber"         | "g"       | 100
  sugars           | "Sugars"        | "sugars"        | "g"       | 100
  protein          | "Protein"       | "protein"       | "g"       | 100
  sodium           | "Sodium"        | "sodium"        | "mg"      | 100_000
}

// The nutrient that this one is a part of.
pub fn Nutrient.parent(self) -> Nutrient? {
  match self {
    :saturated_fat => :fat
    :fiber | :sugars => :carbohydrate
    else => none
  }
}

pub table Piece | singular: Str | plural: Str {
  whole         | "whole"       | "whole"
  clove         | "clove"       | "cloves"
  slice         | "slice"       | "slices"
  stalk         | "stalk"       | "stalks"
  stick         | "stick"       | "sticks"
  can           | "can"         | "cans"
}

// Nothing in a home kitchen weighs over 100 kg, so a larger number is a slip of the finger.
pub const max_weight = 100_000 * one

pub type Weight = Int where 1 <= it <= max_weight
pub type Per100g = Int where 0 <= it <= 100_000 * one

// A nutrient that has no entry in `per_100_g` is unknown, which isn't the same as zero.
pub data Food {
  key id: Int,
  name: Text,
  per_100_g: Map<Nutrient, Per100g>,
  cup_weight: Weight? = none,
  piece: Piece = :whole,
  piece_weight: Weight? = none,
} where (per_100_g.get(:fat) else 0) <= 100 * one

pub fn Food.knows(self, nutrient: Nutrient) -> Bool {
  claim result == (@per_100_g.get(nutrient) is not none)

  @per_100_g.has(nutrient)
}

pub fn Food.missing(self) -> List<Nutrient> {
  claim every nutrient: Nutrient { result.has(nutrient) == not @per_100_g.has(nutrient) }

  Nutrient.all.filter(it => not @knows(it))
}

pub fn Food.amount_in(self, weight: Weight, nutrient: Nutrient) -> Micros? {
  claim (result is none) == not @per_100_g.has(nutrient)
  claim if @per_100_g.get(nutrient) is some(listed) { result == listed * weight / (100 * one) }

  micros.scale(try @per_100_g.get(nutrient), weight, 100 * one)
}

// Why no real food could have some figures.
pub type Flaw = too_much(Nutrient) | exceeds(part: Nutrient, whole: Nutrient) | outweighs_itself

// Labels round each figure, so honest ones can add up to a little over 100 g.
const most_solids = 105 * one

pub fn find_flaw(per_100_g: Map<Nutrient, Per100g>) -> Flaw? {
  for nutrient, amount in per_100_g {
    if amount > nutrient.most * one { return :too_much(nutrient) }

    // European labels don't count fiber as carbohydrate, so it may be the larger of the two.
    if nutrient == :fiber { continue }
    if nutrient.parent() is some(whole) and per_100_g.get(whole) is some(limit) and amount > limit {
      return :exceeds(nutrient, whole)
    }
  }

  solids = [Nutrient.fat, :carbohydrate, :protein].sum(it => per_100_g.get(it) else 0)
  if solids > most_solids { :outweighs_itself } else { none }
}
