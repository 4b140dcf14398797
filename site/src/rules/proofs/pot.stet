part of pot

// A new discard only moves weight from what's left to what's taken, so the earlier discards had as
// much within their reach as before.
proof fn every_discard_keeps_its_amount(
  earlier: [Deduction],
  newest: Deduction,
  before: [Portion],
  left: [Portion],
) {
  require is_split(before, left, newest.taken)
  require have_their_amounts(earlier, before)
  require has_its_amount(newest, before.sum(it => newest.discard.reach(it)))
  claim have_their_amounts(earlier + [newest], left)

  spec deductions = earlier + [newest]
  prove every at in 0..deductions.size {
    has_its_amount(deductions[at], within_reach(deductions[at].discard, left, deductions[at..]))
  } by {
    reach_adds_up(deductions[at].discard, before, left, newest.taken)
  }
}

spec fn is_split(whole: [Portion], left: [Portion], taken: [Portion]) -> Bool {
  left.size == whole.size and taken.size == whole.size and every i in 0..whole.size {
    left[i].ingredient.id == whole[i].ingredient.id
      and taken[i].ingredient.id == whole[i].ingredient.id
      and left[i].fat + taken[i].fat == whole[i].fat
      and left[i].lean + taken[i].lean == whole[i].lean
  }
}

proof fn reach_adds_up(discard: Discard, whole: [Portion], left: [Portion], taken: [Portion]) {
  require is_split(whole, left, taken)
  claim whole.sum(it => discard.reach(it))
    == left.sum(it => discard.reach(it)) + taken.sum(it => discard.reach(it))

  if whole.size > 0 { reach_adds_up(discard, whole[1..], left[1..], taken[1..]) }
}
