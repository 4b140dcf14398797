// A line of a recipe for something that's drained, skimmed or thrown away.
import ./food { Weight }
import ./ingredient { Portion }
import ./micros { Micros, one, share }

// A marinade takes some of `everything` in its ingredients, and a skimming spoon only their `fat`.
pub type Kind = everything | fat

pub type Percent = Int where 1 <= it <= 100 * one

// A percentage is of what the earlier lines have left.
pub type Amount = weight(Weight) | percent(Percent)

// `sources` has the ids of the ingredients that it comes from.
pub data Discard { key id: Int, label: Text, kind: Kind, sources: List<Int>, amount: Amount }

// How much of a portion this line could take.
pub fn Discard.reach(self, portion: Portion) -> Micros {
  if not @sources.has(portion.ingredient.id) { return 0 }
  match @kind {
    :everything => portion.weight()
    :fat => portion.fat
  }
}

pub fn Discard.available(self, left: [Portion]) -> Micros { left.sum(portion => @reach(portion)) }

pub fn Discard.wanted(self, left: [Portion]) -> Micros {
  match @amount {
    :weight(weight) => weight
    :percent(percent) => share(@available(left), percent, 100 * one)
  }
}

// Returns what the line takes from each portion, which is the same share of each of its sources.
pub fn Discard.draw_from(self, left: [Portion]) -> List<Portion> {
  require @wanted(left) <= @available(left)
  claim result.size == left.size
  claim result.sum(taken => taken.weight()) == @wanted(left)
  claim every i in 0..left.size { @may_take(result[i], left[i]) }

  var taken = List<Portion>(), wanted = @wanted(left), available = @available(left)
  for at, portion in left {
    invariant available == left[at..].sum(it => @reach(it)) and wanted <= available
    invariant taken.sum(it => it.weight()) + wanted == @wanted(left)

    // Each share is of what's still wanted, so nothing is lost to rounding.
    weight = share(wanted, @reach(portion), available)
    taken.push(@draw(weight, portion))
    wanted -= weight
    available -= @reach(portion)
  }

  taken
}

fn Discard.draw(self, weight: Micros, portion: Portion) -> Portion {
  require weight <= @reach(portion)
  claim result.weight() == weight and @may_take(result, portion)

  fat = match @kind {
    :everything => share(weight, portion.fat, portion.weight())
    :fat => weight
  }

  Portion { ingredient: portion.ingredient, fat, lean: weight - fat }
}

// A line takes only what's there, only from its sources, and only fat if that's its kind.
pub spec fn Discard.may_take(self, taken: Portion, there: Portion) -> Bool {
  identical(taken.ingredient, there.ingredient)
    and taken.fat <= there.fat
    and taken.lean <= there.lean
    and (@sources.has(there.ingredient.id) or taken.weight() == 0)
    and (@kind == :everything or taken.lean == 0)
}
