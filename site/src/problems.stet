// Tells a cook why something can't be done.
import ./rules/discard { Kind }
import ./rules/kitchen { Conflict }
import ./rules/micros { Micros, one }
import ./rules/pot { Refusal }

pub fn of_refusal(refusal: Refusal) -> Text {
  match refusal {
    :too_much(line, available) => "“{line.label}” can't take more than there is, which would be {limit_text(line.kind, available)}."
    :unknown_fat(line, food_name) =>
      "“{line.label}” takes fat from {food_name}, so the table needs a figure for its fat."
  }
}

pub fn of_conflict(conflict: Conflict) -> Text {
  match conflict {
    :in_use(recipe) => "It can't be deleted while it's in “{recipe}”."
    :unweighable(recipe, used) =>
      "“{recipe}” has {used.measure.text(used.food)} of it, which could no longer be weighed."
    :refused(recipe, refusal) => "That wouldn't work in “{recipe}”. {of_refusal(refusal)}"
  }
}

// A limit is rounded down, so that typing the number that's shown is never too much.
pub fn limit_text(kind: Kind, available: Micros) -> Text {
  grams = micros.exact_text(available - available % (one / 10))
  if kind == :fat { "{grams} g of fat" } else { "{grams} g" }
}
