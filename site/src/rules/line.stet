// A line of a recipe's ingredient list. Only the counted ones go into the pot.
import ./ingredient { Ingredient }

pub data Heading { id: Int, text: Text }

// Why a line couldn't be counted when it was pasted. The table may have changed since.
pub type Reason =
  | no_amount
  | no_food
  | several_foods(names: List<Text>)
  | unweighable(names: List<Text>)

pub data Waiting { id: Int, text: Text, reason: Reason }

pub type Line = counted(Ingredient) | heading(Heading) | waiting(Waiting)

pub fn Line.id(self) -> Int {
  match self {
    :counted(ingredient) => ingredient.id
    :heading(heading) => heading.id
    :waiting(waiting) => waiting.id
  }
}

pub fn Line.ingredient(self) -> Ingredient? {
  if self is :counted(ingredient) { ingredient } else { none }
}

pub fn counted_in(lines: [Line]) -> List<Ingredient> { lines.filter_map(it => it.ingredient()) }
