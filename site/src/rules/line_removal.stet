// What removing a line from the ingredient list does to the pot's discards.
part of pot

// The discards that are left, in order, once a line is removed.
pub fn Pot.discards_without(self, id: Int) -> List<Discard> {
  claim result == range_list(0, @deductions.size).filter_map(at => @discard_without(at, id))

  List.filled_by(@deductions.size, at => @discard_without(at, id)).filter_map(it => it)
}

// What becomes of the discard at a position when a line is removed. It's none if it goes too.
fn Pot.discard_without(self, at: Size, id: Int) -> Discard? {
  require at < @deductions.size
  spec earlier = @deductions[at].discard
  spec narrowed = Discard { ..earlier, sources: earlier.sources.filter(it => it != id) }
  spec took_some = any portion in @deductions[at].taken {
    portion.ingredient.id == id and portion.weight() > 0
  }

  spec in_all = within_reach(earlier, @left, @deductions[at..])
  spec in_others = within_reach(narrowed, @left, @deductions[at..])

  // Grams that came partly from that line become the others' share, in whole tenths of a gram.
  claim if narrowed.sources.is_empty() {
    result is none
  } else if earlier.amount is :weight(grams) and took_some {
    tenths = if in_all == 0 { 0 } else { grams * in_others / in_all / 100_000 }
    if tenths == 0 {
      result is none
    } else {
      result is some(now)
        and now == Discard { ..narrowed, amount: now.amount }
        and now.amount is :weight(kept)
        and kept == tenths * 100_000
    }
  } else {
    result == narrowed
  }

  // It then never asks for a larger share of what the others had than it took before.
  claim if took_some
      and earlier.amount is :weight(grams)
      and result?.amount is some(:weight(kept)) {
    kept * in_all <= grams * in_others
  }

  was = @deductions[at].discard
  rest = Discard { ..was, sources: was.sources.filter(it => it != id) }
  if rest.sources.is_empty() { return none }
  :weight(weight) = was.amount else return rest
  if not @deductions[at].taken.any(it => it.ingredient.id == id and it.weight() > 0) { return rest }

  // Adding up what it took from each would add up their rounding too, and make 50 g into 49.9.
  exact = micros.share(weight, @available_at(at, rest), @available_at(at, was))
  Discard { ..rest, amount: :weight(try Weight.of(micros.down_to_a_tenth(exact))) }
}

// How much a discard could take if it came just before the discard at this position.
fn Pot.available_at(self, at: Size, discard: Discard) -> Micros {
  require at <= @deductions.size
  claim result == within_reach(discard, @left, @deductions[at..])

  discard.available(@left) + @deductions[at..].sum(deduction => discard.available(deduction.taken))
}
