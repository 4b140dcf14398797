part of tally

// Two lists that differ only in their headings give a recipe the same figures.
pub proof fn headings_change_no_figure(
  recipe: Recipe,
  before: List<Line>,
  after: List<Line>,
  discards: List<Discard>,
  nutrient: Nutrient,
  basis: Basis,
) {
  require identical(without_headings(before), without_headings(after))

  claim if Pot.of_lines(before, discards) returns a and Pot.of_lines(after, discards) returns b {
    tally(Recipe { ..recipe, pot: a }, nutrient, basis)?.total
      == tally(Recipe { ..recipe, pot: b }, nutrient, basis)?.total
  }

  headings_count_for_nothing(before)
  headings_count_for_nothing(after)
}

spec fn without_headings(lines: [Line]) -> [Line] { lines.filter(it => it is not :heading(_)) }

proof fn headings_count_for_nothing(lines: [Line]) {
  spec rest = without_headings(lines)
  claim identical(rest.filter_map(it => it.ingredient()), lines.filter_map(it => it.ingredient()))
  claim rest.any(it => it is :waiting(_)) == lines.any(it => it is :waiting(_))

  if lines.size > 0 { headings_count_for_nothing(lines[..lines.size - 1]) }
}
