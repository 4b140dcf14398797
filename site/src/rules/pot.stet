// The account of what went into a dish, what was taken out and what's left.
import ./discard { Discard }
import ./food { Weight }
import ./ids { unused_id }
import ./ingredient { Ingredient, Portion }
import ./line { Line, counted_in }
import ./micros { Micros, one }

part line_removal, saved_pot, proofs/pot

// An entry in the account: a discard, and what it took from each of the pot's ingredients.
pub data Deduction { discard: Discard, taken: List<Portion> }

pub fn Deduction.weight(self) -> Micros { @taken.sum(portion => portion.weight()) }

pub fn Deduction.from_sources(self) -> List<Portion> {
  @taken.filter(portion => @discard.sources.has(portion.ingredient.id))
}

pub type Pot {
  pub readonly lines: List<Line>,
  pub readonly left: List<Portion>,
  pub readonly deductions: List<Deduction>,
}
  // A heading or a waiting line has no portion, so it weighs nothing and can't be discarded from.
  claim identical(@left.map(it => it.ingredient), counted_in(@lines))
  claim every deduction in @deductions { deduction.taken.size == @left.size }
  // Every bit of each ingredient is either left or discarded, and none of it twice.
  claim every i in 0..@left.size {
    @left[i].weight() + discarded(@deductions, i) == @left[i].ingredient.weight()
  }
  // So is every bit of its fat.
  claim every i in 0..@left.size {
    @left[i].fat + drained(@deductions, i) == @left[i].ingredient.fat()
  }
  // Each discard has taken all that it asks for, and only from its own ingredients.
  claim have_their_amounts(@deductions, @left)
  claim every deduction in @deductions { keeps_to_its_sources(deduction, @left) }

spec fn have_their_amounts(deductions: [Deduction], left: [Portion]) -> Bool {
  every at, deduction in deductions {
    has_its_amount(deduction, within_reach(deduction.discard, left, deductions[at..]))
  }
}

spec fn has_its_amount(deduction: Deduction, available: Int) -> Bool {
  deduction.taken.sum(it => it.weight()) == match deduction.discard.amount {
    :weight(weight) => weight
    :percent(percent) => available * percent / (100 * one)
  }
}

// What a discard had to take from is what's left, along with what it and the later discards took.
spec fn within_reach(discard: Discard, left: [Portion], since: [Deduction]) -> Int {
  left.sum(it => discard.reach(it))
    + since.sum(deduction => deduction.taken.sum(it => discard.reach(it)))
}

spec fn keeps_to_its_sources(deduction: Deduction, left: [Portion]) -> Bool {
  deduction.taken.size == left.size and every i, taken in deduction.taken {
    (deduction.discard.sources.has(left[i].ingredient.id) or taken.weight() == 0)
      and (deduction.discard.kind == :everything or taken.lean == 0)
  }
}

// How much of the ingredient at a position all the discards take.
spec fn discarded(deductions: [Deduction], position: Int) -> Int {
  deductions.sum(deduction => deduction.taken.get(position)?.weight() else 0)
}

spec fn drained(deductions: [Deduction], position: Int) -> Int {
  deductions.sum(deduction => deduction.taken.get(position)?.fat else 0)
}

pub proof fn nobody_discards_more_than_went_in(pot: Pot) {
  claim every i in 0..pot.left.size {
    discarded(pot.deductions, i) <= pot.left[i].ingredient.weight()
  }

  claim every i in 0..pot.left.size { drained(pot.deductions, i) <= pot.left[i].ingredient.fat() }
}

pub type Refusal =
  | too_much(discard: Discard, available: Micros)
  // Without a figure for a food's fat, there's no telling how much could be drained.
  | unknown_fat(discard: Discard, food_name: Text)

// Takes the discards out in order, each from what the earlier ones have left.
pub fn Pot.of(ingredients: [Ingredient], discards: [Discard]) -> Pot {
  claim if succeeds {
    identical(result.ingredients(), ingredients) and result.discards() == discards
  }

  // It fails only where a discard doesn't fit in what the earlier ones have left.
  claim fails == (Pot.take_out failed _)
  claim if succeeds { Pot.take_out.calls.size == discards.size }
  claim before Pot.take_out(so_far, next) {
    identical(so_far.ingredients(), ingredients)
      and discards.starts_with(so_far.discards() + [next])
  }

  lines = ingredients.map(it => Line.counted(it))
  var pot = Pot { lines, left: ingredients.map(it => Portion.all_of(it)), deductions: [] }
  for at, discard in discards {
    invariant identical(pot.ingredients(), ingredients) and pot.discards() == discards[..at]

    pot.take_out(discard)
  }

  pot
}

// The same, for a list that may also have headings and waiting lines.
pub fn Pot.of_lines(lines: [Line], discards: [Discard]) -> Pot {
  claim if succeeds {
    identical(result.lines, lines) and result.discards() == discards
  }

  claim fails == (Pot.of failed _)
  claim before Pot.of(ingredients, same_discards) {
    identical(ingredients, counted_in(lines)) and same_discards == discards
  }

  Pot { ..Pot.of(counted_in(lines), discards), lines }
}

pub fn Pot.empty() -> Pot { Pot { lines: [], left: [], deductions: [] } }

pub fn Pot.ingredients(self) -> List<Ingredient> { @left.map(portion => portion.ingredient) }

pub fn Pot.discards(self) -> List<Discard> { @deductions.map(deduction => deduction.discard) }

pub fn Pot.is_waiting(self) -> Bool { @lines.any(it => it is :waiting(_)) }

// The waiting lines, as they were pasted.
pub fn Pot.waiting(self) -> List<Text> {
  claim result.size == @lines.count(it => it is :waiting(_))
  claim every line in @lines {
    if line is :waiting(it) { result.has(it.text) }
  }

  @lines.filter_map(line => if line is :waiting(it) { it.text } else { none })
}

// A new line replaces no other, and no discard takes any of it.
pub fn Pot.id_for_new_line(self) -> Int {
  claim every other in @lines { other.id() != result }
  claim every discard in @discards() { not discard.sources.has(result) }

  unused_id(@ids_in_use())
}

pub fn Pot.ids_in_use(self) -> List<Int> {
  @lines.map(it => it.id()) + @discards().flat_map(it => it.sources)
}

pub fn Pot.went_in(self) -> List<Portion> { @left.map(it => Portion.all_of(it.ingredient)) }

pub fn Pot.weight_left(self) -> Micros {
  claim result == @left.sum(it => it.fat + it.lean)

  @left.sum(portion => portion.weight())
}

// What the pot holds after this many of its deductions.
pub fn Pot.weight_after(self, count: Size) -> Micros {
  @weight_left() + @deductions[count..].sum(deduction => deduction.weight())
}

// What there is for this discard to take from. A new one comes after all the others.
pub fn Pot.left_before(self, discard_id: Int) -> List<Portion> {
  position = @deductions.find_where(it => it.discard.id == discard_id) else return @left
  earlier = Pot.of(@ingredients(), @discards()[..position]) catch _ {
    panic("the earlier discards fitted before")
  }

  earlier.left
}

fn drains_unknown_fat(discard: Discard, ingredient: Ingredient) -> Bool {
  discard.kind == :fat and discard.sources.has(ingredient.id) and not ingredient.food.knows(:fat)
}

fn Pot.take_out(edit self, discard: Discard) {
  // A discard that asks for too much is refused, and isn't quietly cut down to what's there.
  spec fits = discard.wanted(old @left) <= discard.available(old @left)
  claim succeeds == (fits and not (old @left).any(it => drains_unknown_fat(discard, it.ingredient)))
  claim identical(@ingredients(), old @ingredients())
  claim if succeeds { @discards() == old @discards() + [discard] }
  claim identical(@deductions[..old @deductions.size], old @deductions)
  claim if succeeds and @deductions.last() is some(deduction) {
    deduction.taken.sum(it => it.weight()) == discard.wanted(old @left)
      and every i in 0..@left.size { discard.may_take(deduction.taken[i], (old @left)[i]) }
      and discard.shares_evenly(deduction.taken, old @left)
  }

  if @left.first_where(it => drains_unknown_fat(discard, it.ingredient)) is some(portion) {
    fail Refusal.unknown_fat(discard, portion.ingredient.food.name)
  }

  available = discard.available(@left)
  if discard.wanted(@left) > available { fail Refusal.too_much(discard, available) }

  taken = discard.draw_from(@left)
  @left = List.filled_by(taken.size, i => @left[i].without(taken[i]))
  proof every_discard_keeps_its_amount(@deductions, Deduction { discard, taken }, old @left, @left)
  @deductions.push(Deduction { discard, taken })
}
