// The ingredient table that a new visitor starts with, which is read from foods.txt as the page is
// built. Its figures are typical ones for 100 g of the raw food, and a "?" is unknown. The last two
// columns are the grams in a US cup and in one piece.
import ../rules/food { Food, Nutrient, Per100g, Piece }
import ../rules/micros { Micros }
import ../rules/quantity

const table_text: Str = embed "foods.txt"

pub const all: List<Food> = read_table(table_text)

pub fn named(name: Str) -> Food {
  all.first_where(food => food.name == name) else panic("no sample food has this name")
}

fn read_table(text: Str) -> List<Food> {
  rows = text.lines()
  List.filled_by(rows.size - 1, i => read_food(i + 1, rows[i + 1]))
}

fn read_food(id: Int, row: Str) -> Food {
  cells = row.split('|').list().map(cell => Text(cell.trim()))
  var per_100_g = Map<Nutrient, Per100g>()
  for i, nutrient in Nutrient.all {
    if cells[i + 1] != "?" { per_100_g[nutrient] = read_number(cells[i + 1]) }
  }

  var food = Food { id, name: cells[0], per_100_g }
  [.., cup, piece] = cells else panic("a sample food has no measures")
  if not cup.is_empty() { food.cup_weight = read_number(cup) }
  if piece.cut(' ') is (weight, some(name)) {
    food.piece = Piece.from_name(name) else panic("a sample food has an unknown piece")
    food.piece_weight = read_number(weight)
  }

  food
}

fn read_number(cell: Str) -> Micros { quantity.parse(cell) else panic("a sample isn't a number") }
