// A discard is something that's drained, skimmed or thrown away.
import ./food { Weight }
import ./ingredient { Portion }
import ./micros { Micros, one, share }

part proofs/discard

// A marinade takes some of `everything` in its ingredients, and a skimming spoon only their `fat`.
pub type Kind = everything | fat

pub type Percent = Int where 1 <= it <= 100 * one

// A percentage is of what the earlier discards have left.
pub type Amount = weight(Weight) | percent(Percent)

// `sources` has the ids of the ingredients that it comes from.
pub data Discard { key id: Int, label: Text, kind: Kind, sources: List<Int>, amount: Amount }

// How much of a portion this discard could take.
pub fn Discard.reach(self, portion: Portion) -> Micros {
  spec is_source = @sources.has(portion.ingredient.id)
  claim if is_source and @kind == :fat { result == portion.fat }
  claim if is_source and @kind == :everything { result == portion.fat + portion.lean }
  claim if not is_source { result == 0 }

  if not @sources.has(portion.ingredient.id) { return 0 }
  match @kind {
    :everything => portion.weight()
    :fat => portion.fat
  }
}

pub fn Discard.available(self, left: [Portion]) -> Micros {
  claim result == left.sum(it => @reach(it))

  left.sum(portion => @reach(portion))
}

pub fn Discard.wanted(self, left: [Portion]) -> Micros {
  claim if @amount is :weight(weight) { result == weight }
  claim if @amount is :percent(percent) { result == @available(left) * percent / (100 * one) }

  // A percentage always fits, so it never stands in the way of a smaller ingredient.
  claim if @amount is :percent(_) { result <= @available(left) }

  match @amount {
    :weight(weight) => weight
    :percent(percent) => share(@available(left), percent, 100 * one)
  }
}

// Returns what the discard takes from each portion, which is the same share of each of its sources.
pub fn Discard.draw_from(self, left: [Portion]) -> List<Portion> {
  require @wanted(left) <= @available(left)
  claim result.size == left.size
  claim result.sum(taken => taken.weight()) == @wanted(left)
  claim every i in 0..left.size { @may_take(result[i], left[i]) }
  claim @shares_evenly(result, left)

  var taken = List<Portion>(), wanted = @wanted(left), available = @available(left)
  for at, portion in left {
    invariant available == left[at..].sum(it => @reach(it)) and wanted <= available
    invariant taken.sum(it => it.weight()) + wanted == @wanted(left)
    invariant 0 <= wanted * @available(left) - @wanted(left) * available <= at * @available(left)
    invariant taken.size == at and every i in 0..at {
      is_near_share(taken[i].weight(), @wanted(left), @reach(left[i]), @available(left), left.size)
    }

    // Each share is of what's still wanted, so nothing is lost to rounding.
    weight = share(wanted, @reach(portion), available)
    proof rounding_adds_up_slowly(
      @wanted(left),
      @available(left),
      wanted,
      available,
      @reach(portion),
      weight,
      at,
      left.size,
    )
    taken.push(@draw(weight, portion))
    wanted -= weight
    available -= @reach(portion)
  }

  taken
}

fn Discard.draw(self, weight: Micros, portion: Portion) -> Portion {
  require weight <= @reach(portion)
  claim result.weight() == weight and @may_take(result, portion)

  fat = match @kind {
    :everything => share(weight, portion.fat, portion.weight())
    :fat => weight
  }

  Portion { ingredient: portion.ingredient, fat, lean: weight - fat }
}

// A discard takes only what's there, only from its sources, and only fat if that's its kind.
// Otherwise it takes fat and lean in the proportion that they're there.
pub spec fn Discard.may_take(self, taken: Portion, there: Portion) -> Bool {
  identical(taken.ingredient, there.ingredient)
    and taken.fat <= there.fat
    and taken.lean <= there.lean
    and (@sources.has(there.ingredient.id) or taken.weight() == 0)
    and (@kind == :everything or taken.lean == 0)
    and (@kind == :fat
      or there.weight() == 0
      or taken.fat == taken.weight() * there.fat / there.weight())
}

// Each source gives up the same share of what the discard could take from it. Rounding may move
// that by a millionth of a gram for each ingredient in the pot.
pub spec fn Discard.shares_evenly(self, taken: [Portion], left: [Portion]) -> Bool {
  taken.size == left.size and every i in 0..left.size {
    is_near_share(taken[i].weight(), @wanted(left), @reach(left[i]), @available(left), left.size)
  }
}

// Whether `given` is within `slack` of `amount` times `part` over `whole`.
spec fn is_near_share(given: Int, amount: Int, part: Int, whole: Int, slack: Int) -> Bool {
  opaque

  (given - slack) * whole <= amount * part <= (given + slack) * whole
}
