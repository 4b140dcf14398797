// A figure is a total that the page shows, along with the ingredients behind it.
import ./food { Food, Nutrient }
import ./ingredient { Portion }
import ./micros { Micros, scale }

pub type Subject = nutrient(Nutrient) | weight

// A total can't be read without seeing whether it's complete.
pub type Total = complete(Micros) | at_least(Micros)

pub fn Total.known(self) -> Micros {
  match self {
    :complete(amount) | :at_least(amount) => amount
  }
}

pub data Contribution { name: Text, amount: Micros }

pub type Figure {
  pub readonly subject: Subject,
  pub readonly total: Total,
  // The ingredients whose amounts are known, with the largest first.
  pub readonly ranking: List<Contribution>,
  // The foods of all the other ingredients.
  pub readonly missing: List<Food>,
  // The lines that belong in the total, but aren't counted yet.
  pub readonly waiting: List<Text>,
}
  claim (@total is :complete(_)) == (@missing.is_empty() and @waiting.is_empty())
  claim every i in 1..@ranking.size { @ranking[i - 1].amount >= @ranking[i].amount }
  // The ranking adds up to the total above it, but for a millionth that each row may lose to
  // rounding.
  claim 0 <= @total.known() - @ranking.sum(it => it.amount) <= @ranking.size

pub fn amount_of(subject: Subject, portion: Portion) -> Micros? {
  claim if subject is :nutrient(nutrient) {
    result == portion.amount(nutrient)
  } else {
    result == portion.fat + portion.lean
  }

  match subject {
    :nutrient(nutrient) => portion.amount(nutrient)
    :weight => portion.weight()
  }
}

// Each portion whose amount is known has one row, with its food's name and its own amount, which is
// multiplied by `part` over `whole`.
pub spec fn Figure.ranks(self, portions: [Portion], part: Int, whole: Int) -> Bool {
  require whole > 0

  is_permutation(
    @ranking.map(it => (it.name, Int(it.amount))),
    rows_for(@subject, portions, part, whole),
  )
}

spec fn rows_for(subject: Subject, portions: [Portion], part: Int, whole: Int) -> [(Text, Int)] {
  require whole > 0

  known = portions.filter(it => amount_of(subject, it) is not none)
  known.map(it => (it.ingredient.food.name, (amount_of(subject, it) else 0) * part / whole))
}

// Adds up the portions, and multiplies that by `part` over `whole`.
pub fn Figure.of(
  subject: Subject,
  portions: [Portion],
  part: Micros = 1,
  whole: Int = 1,
  waiting: [Text] = [],
) -> Figure {
  require whole > 0
  claim result.total.known() == portions.sum(it => amount_of(subject, it) else 0) * part / whole
  claim (result.total is :at_least(_))
    == (waiting.size > 0 or portions.any(it => amount_of(subject, it) is none))
  claim result.ranking.size + result.missing.size == portions.size
  claim result.subject == subject and result.waiting == waiting
  claim result.ranks(portions, part, whole)
  claim identical(
    result.missing,
    portions.filter(it => amount_of(subject, it) is none).map(it => it.ingredient.food),
  )

  var sum: Micros = 0, ranking = List<Contribution>(), missing = List<Food>()
  for at, portion in portions {
    invariant sum == portions[..at].sum(it => amount_of(subject, it) else 0)
    invariant ranking.map(it => (it.name, Int(it.amount)))
      == rows_for(subject, portions[..at], part, whole)
    invariant 0 <= sum * part - ranking.sum(it => it.amount) * whole <= ranking.size * whole

    food = portion.ingredient.food
    if amount_of(subject, portion) is some(amount) {
      sum += amount
      ranking.push(Contribution { name: food.name, amount: scale(amount, part, whole) })
    } else {
      missing.push(food)
    }
  }

  spec unsorted = ranking
  ranking.sort_by(it => -it.amount)

  // Sorting keeps each name with its amount.
  proof permutation_map(ranking, unsorted, it => (it.name, Int(it.amount)))
  known = scale(sum, part, whole)
  is_complete = missing.is_empty() and waiting.is_empty()
  total: Total = if is_complete { :complete(known) } else { :at_least(known) }
  Figure { subject, total, ranking, missing, waiting }
}

pub fn Subject.text_of(self, amount: Micros) -> Text {
  match self {
    :weight => micros.grams_text(amount)
    :nutrient(nutrient) if nutrient is :energy | :sodium =>
      "{micros.whole_text(amount)} {nutrient.unit}"
    :nutrient(nutrient) => "{micros.tenths_text(amount)} {nutrient.unit}"
  }
}

pub fn Figure.is_incomplete(self) -> Bool {
  claim result == (@missing.size + @waiting.size > 0)

  @total is :at_least(_)
}

// The panel, the card and whatever is copied from them all write a figure with this.
pub fn Figure.text(self) -> Text {
  spec has_gaps = @missing.size + @waiting.size > 0
  claim if has_gaps { result.starts_with("≥") }
  claim result == "{if has_gaps { "≥ " } else { "" }}{@subject.text_of(@total.known())}"

  match @total {
    :complete(amount) => @subject.text_of(amount)
    :at_least(amount) => "≥ {@subject.text_of(amount)}"
  }
}

// An amount's share of what's known of the total, from 0 to 100.
pub fn Figure.percent_of(self, amount: Micros) -> F64 {
  if @total.known() == 0 { 0.0 } else { 100.0 * F64(amount) / F64(@total.known()) }
}
