// A recipe, and the changes that a cook can make to it.
import ./discard { Discard }
import ./food { max_weight }
import ./ids { is_put, put }
import ./ingredient { Ingredient }
import ./line { Heading, Line }
import ./micros { Micros, one }
import ./pot { Pot }

pub const max_servings = 999

pub type Servings = Int where 1 <= it <= max_servings
pub type FinishedWeight = Int where one <= it <= max_weight

// What the finished dish weighed, and what was left after the discards when the cook said so.
pub data Weighing { finished: FinishedWeight, uncooked: Micros }

pub fn Weighing.of(pot: Pot, finished: FinishedWeight) -> Weighing {
  Weighing { finished, uncooked: pot.weight_left() }
}

pub data Recipe {
  key id: Int,
  title: Text = "",
  servings: Servings = 4,
  pot: Pot,
  weighing: Weighing? = none,
  method: Text = "",
}

pub fn Recipe.blank(id: Int) -> Recipe { Recipe { id, pot: Pot.empty() } }

pub fn Recipe.name(self) -> Text {
  if @title.is_blank() { "Untitled recipe" } else { @title.trim() }
}

// What the dish would weigh if it neither lost nor gained any water.
pub fn Recipe.uncooked_weight(self) -> Micros { @pot.weight_left() }

pub fn Recipe.weight(self) -> Micros {
  claim result == (@weighing?.finished else @pot.left.sum(it => it.fat + it.lean))

  if @weighing is some(weighing) { weighing.finished } else { @uncooked_weight() }
}

// How much heavier the recipe has become since the dish was weighed. It's negative if it's lighter.
pub fn Recipe.gain_since_weighing(self) -> Int {
  claim if @weighing is some(weighing) {
    weighing.uncooked + result == @pot.left.sum(it => it.fat + it.lean)
  }

  if @weighing is some(weighing) { @uncooked_weight() - weighing.uncooked } else { 0 }
}

// The finished weight is out of date while what's left differs by more than 2% of it.
pub fn Recipe.is_weight_out_of_date(self) -> Bool {
  spec left = @pot.left.sum(it => it.fat + it.lean)
  claim result
    == (@weighing is some(weighing)
      and 100 * max(left - weighing.uncooked, weighing.uncooked - left) > 2 * weighing.finished)

  @gain_since_weighing().abs() > @weight() / 50
}

// Takes this as the finished weight of the recipe as it stands. None clears it.
pub fn Recipe.weigh(edit self, weight: FinishedWeight?) {
  claim @weighing?.finished == weight
  claim if @weighing is some(weighing) {
    weighing.uncooked == @pot.left.sum(it => it.fat + it.lean)
  }

  claim identical(self, Recipe { ..old self, weighing: @weighing })
  claim not @is_weight_out_of_date()

  @weighing = weight.map(finished => Weighing.of(@pot, finished))
}

// It's negative if the dish took up water, as pasta does. It's none while a line waits, since that
// line's weight would be taken for water.
pub fn Recipe.water_lost(self) -> Int? {
  claim (result is none) == any line in @pot.lines { line is :waiting(_) }
  claim if result is some(lost) { @weight() + lost == @pot.left.sum(it => it.fat + it.lean) }

  if @pot.is_waiting() { none } else { @uncooked_weight() - @weight() }
}

// A `put` replaces the line that has the same id, or else adds one at the end. That's how a waiting
// line is settled.
pub type Change =
  | put_ingredient(Ingredient)
  | add_lines(List<Line>)
  | reword_heading(Heading)
  | remove_line(id: Int)
  | reorder_lines(ids: List<Int>)
  | put_discard(Discard)
  | remove_discard(id: Int)

// Whether these are the lines that the change should make of the pot's.
spec fn Change.gives(self, pot: Pot, lines: [Line], discards: [Discard]) -> Bool {
  (old_lines, old_discards) = (pot.lines, pot.discards())
  match self {
    :put_ingredient(ingredient) =>
      is_put(lines, old_lines, Line.counted(ingredient), it => it.id()) and discards == old_discards
    :add_lines(added) => identical(lines, old_lines + added) and discards == old_discards
    :reword_heading(heading) => discards == old_discards
      and lines.size == old_lines.size
      and every i, was in old_lines {
        if was is :heading(other) and other.id == heading.id {
          lines[i] == :heading(heading)
        } else {
          identical(lines[i], was)
        }
      }
    :put_discard(discard) =>
      identical(lines, old_lines) and is_put(discards, old_discards, discard, it => it.id)
    :remove_discard(id) =>
      identical(lines, old_lines) and discards == old_discards.filter(it => it.id != id)
    :remove_line(id) => identical(lines, old_lines.filter(it => it.id() != id))
      and discards == pot.discards_without(id)
    :reorder_lines(order) => is_permutation(lines, old_lines)
      and discards == old_discards
      and every i in 1..lines.size { place(lines[i - 1], order) <= place(lines[i], order) }
  }
}

// A line that the order doesn't name goes last.
spec fn place(line: Line, order: [Int]) -> Int { order.find(line.id()) else order.size }

// Fails with a `pot.Refusal` if any discard would then take more than there is.
pub fn Recipe.apply(edit self, change: Change) {
  claim if fails { identical(self, old self) }
  claim identical(self, Recipe { ..old self, pot: @pot })
  claim if succeeds { change.gives(old @pot, @pot.lines, @pot.discards()) }

  // It's refused only if the lines that it would give don't fit.
  claim fails == (Pot.of_lines failed _)
  claim before Pot.of_lines(new_lines, new_discards) {
    change.gives(old @pot, new_lines, new_discards)
  }

  var lines = copy @pot.lines, discards = @pot.discards()
  match change {
    :put_ingredient(ingredient) => put(edit lines, :counted(ingredient), it => it.id())
    :add_lines(added) => lines.extend(added)
    :reword_heading(heading) => lines = lines.map(it => {
      if it is :heading(_) and it.id() == heading.id { Line.heading(heading) } else { it }
    })
    :reorder_lines(order) => {
      lines.sort_by(it => order.find(it.id()) else order.size)
      prove every i in 1..lines.size { place(lines[i - 1], order) <= place(lines[i], order) }
    }
    :put_discard(discard) => put(edit discards, discard, it => it.id)
    :remove_discard(id) => discards.retain(it => it.id != id)
    :remove_line(id) => {
      lines.retain(it => it.id() != id)
      discards = @pot.discards_without(id)
    }
  }

  @pot = Pot.of_lines(lines, discards)
}

// A weighing is saved as two fields, since older versions of the page read and write only the
// first.
pub data SavedRecipe {
  id: Int,
  title: Text = "",
  servings: Servings = 4,
  pot: Pot,
  finished_weight: FinishedWeight? = none,
  uncooked_when_weighed: Micros? = none,
  method: Text = "",
}

pub Recipe is StandIn {
  fn stand_in(self) -> SavedRecipe {
    SavedRecipe {
      id: @id,
      title: @title,
      servings: @servings,
      pot: @pot,
      finished_weight: @weighing?.finished,
      uncooked_when_weighed: @weighing?.uncooked,
      method: @method,
    }
  }

  // A recipe from an older version counts as weighed just as it stands.
  fn from_stand_in(take saved: SavedRecipe) -> Recipe? {
    claim result is some(recipe) and identical(saved, SavedRecipe {
      ..recipe.stand_in(),
      uncooked_when_weighed: saved.uncooked_when_weighed,
    })

    claim if result is some(recipe) and recipe.weighing is some(found) {
      found.uncooked == (saved.uncooked_when_weighed else recipe.uncooked_weight())
    }

    SavedRecipe { id, title, servings, pot, finished_weight, uncooked_when_weighed, method } =
      take saved
    weighing = finished_weight.map(finished => match uncooked_when_weighed {
      some(uncooked) => Weighing { finished, uncooked }
      none => Weighing.of(pot, finished)
    })

    Recipe { id, title, servings, pot, weighing, method }
  }
}
