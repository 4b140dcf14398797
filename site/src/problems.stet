// Tells a cook why something can't be done.
import ./recipe_text
import ./rules/batch { Batch, Obstacle }
import ./rules/discard { Kind }
import ./rules/kitchen { Conflict }
import ./rules/line { Reason }
import ./rules/micros { Micros }
import ./rules/paste { Excess }
import ./rules/pot { Refusal }
import ./rules/recipe { max_servings }
import ./words

pub fn of_refusal(refusal: Refusal) -> Text {
  match refusal {
    :too_much(discard, available) => "“{discard.label}” can't take more than there is, which would be {limit_text(discard.kind, available)}."
    :unknown_fat(discard, food_name) =>
      "“{discard.label}” takes fat from {food_name}, so the table needs a figure for its fat."
  }
}

pub fn of_conflict(conflict: Conflict) -> Text {
  match conflict {
    :in_use(recipe) => "It can't be deleted while it's in “{recipe}”."
    :counted_by_piece(recipe, used) => "“{recipe}” has {used.measure.text(used.food.piece)} of it. To change “Counted as”, give that line another unit first."
    :unweighable(recipe, used) =>
      "“{recipe}” has {used.measure.text(used.food.piece)} of it, which could no longer be weighed."
    :refused(recipe, refusal) => "That wouldn't work in “{recipe}”. {of_refusal(refusal)}"
  }
}

pub fn of_obstacle(obstacle: Obstacle, batch: Batch) -> Text {
  match obstacle {
    :waiting(text) => "“{text}” is still waiting. Settle or remove it first."
    :amount(it) => {
      line = recipe_text.ingredient_line(it)
      match batch {
        :half => "Half of “{line}” would round to nothing."
        :double => "Twice “{line}” would be over 100 kg, or over 100,000 of its unit."
      }
    }
    :discard(discard) if batch == :half => "Half of “{discard.label}” would round to nothing."
    :discard(discard) => "Twice “{discard.label}” would be over 100 kg."
    :servings => "A recipe can't have more than {max_servings} servings."
    :finished_weight => "The finished weight has to stay from 1 g to 100 kg."
    :refused(refusal) =>
      "The new amounts have to be rounded. {of_refusal(refusal)} Give it as a percentage first."
  }
}

pub fn of_excess(excess: Excess) -> Text {
  match excess {
    :too_many(count) => "Nothing was added. A list can have up to {paste.max_lines} lines, and this one has {count.with_commas()}."
    :too_long(text) => "Nothing was added. A line can have up to {paste.max_characters} characters, and “{text.first_bytes(30)}…” has {text.char_count().with_commas()}."
  }
}

pub fn of_waiting(reason: Reason) -> Text {
  match reason {
    :no_amount => "It doesn't start with one clear amount."
    :no_food => "No food in the table matched its words."
    :several_foods(names) => "It could be {either_of(names)}."
    :unweighable(names) => "{either_of(names)} couldn't be weighed in that amount and unit."
  }
}

fn either_of(names: [Text]) -> Text { words.series(names.map(it => "“{it}”"), last_joint: "or") }

// A limit is rounded down, so that typing the number that's shown is never too much.
pub fn limit_text(kind: Kind, available: Micros) -> Text {
  grams = micros.exact_text(micros.down_to_a_tenth(available))
  if kind == :fat { "{grams} g of fat" } else { "{grams} g" }
}
