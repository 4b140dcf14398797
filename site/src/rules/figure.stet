// A figure is a total that the page shows, along with the ingredients behind it.
import ./food { Food, Nutrient }
import ./ingredient { Portion }
import ./micros { Micros, scale }

pub type Subject = nutrient(Nutrient) | weight

// A total can't be read without seeing whether it's complete.
pub type Total = complete(Micros) | at_least(Micros)

pub fn Total.known(self) -> Micros {
  match self {
    :complete(amount) | :at_least(amount) => amount
  }
}

pub data Contribution { name: Text, amount: Micros }

pub type Figure {
  pub readonly subject: Subject,
  pub readonly total: Total,
  // The ingredients whose amounts are known, with the largest first.
  pub readonly ranking: List<Contribution>,
  // The foods of all the other ingredients.
  pub readonly missing: List<Food>,
}
  claim (@total is :complete(_)) == @missing.is_empty()
  claim every i in 1..@ranking.size { @ranking[i - 1].amount >= @ranking[i].amount }

pub fn amount_of(subject: Subject, portion: Portion) -> Micros? {
  match subject {
    :nutrient(nutrient) => portion.amount(nutrient)
    :weight => portion.weight()
  }
}

// Adds up the portions, and multiplies that by `part` over `whole`.
pub fn Figure.of(
  subject: Subject,
  portions: [Portion],
  part: Micros = 1,
  whole: Int = 1,
) -> Figure {
  require whole > 0
  claim result.total.known() == portions.sum(it => amount_of(subject, it) else 0) * part / whole
  claim (result.total is :at_least(_)) == portions.any(it => amount_of(subject, it) is none)
  claim result.ranking.size + result.missing.size == portions.size

  var sum: Micros = 0, ranking = List<Contribution>(), missing = List<Food>()
  for portion in portions {
    food = portion.ingredient.food
    if amount_of(subject, portion) is some(amount) {
      sum += amount
      ranking.push(Contribution { name: food.name, amount: scale(amount, part, whole) })
    } else {
      missing.push(food)
    }
  }

  ranking.sort_by(it => -it.amount)
  known = scale(sum, part, whole)
  total: Total = if missing.is_empty() { :complete(known) } else { :at_least(known) }
  Figure { subject, total, ranking, missing }
}

pub fn Subject.text_of(self, amount: Micros) -> Text {
  match self {
    :weight => micros.grams_text(amount)
    :nutrient(nutrient) if nutrient is :energy | :sodium =>
      "{micros.whole_text(amount)} {nutrient.unit}"
    :nutrient(nutrient) => "{micros.tenths_text(amount)} {nutrient.unit}"
  }
}

pub fn Figure.is_incomplete(self) -> Bool { @total is :at_least(_) }

// The panel, the card and whatever is copied from them all write a figure with this.
pub fn Figure.text(self) -> Text {
  claim if not @missing.is_empty() { result.starts_with("≥") }

  match @total {
    :complete(amount) => @subject.text_of(amount)
    :at_least(amount) => "≥ {@subject.text_of(amount)}"
  }
}

// An amount's share of what's known of the total, from 0 to 100.
pub fn Figure.percent_of(self, amount: Micros) -> F64 {
  if @total.known() == 0 { 0.0 } else { 100.0 * F64(amount) / F64(@total.known()) }
}
