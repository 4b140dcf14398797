import ./discard { Kind }
import ./fixtures { beef, discard_of, garlic, grams_of, oil, soy }
import ./micros { one }
import ./food

const stir_fry: List<Ingredient> = [grams_of(beef, 500), grams_of(oil, 40), grams_of(soy, 120)]

fn grams(portions: [Portion]) -> List<Text> { portions.map(it => micros.exact_text(it.weight())) }

test "a marinade is poured off its ingredients in proportion to their weights" {
  pot = Pot.of(stir_fry, [discard_of(:everything, [oil, soy], :weight(100 * one))])
  expect grams(pot.deductions[0].taken) == ["0", "25", "75"]
  expect grams(pot.left) == ["500", "15", "45"]
}

test "fat is drained from its ingredients in proportion to their fat" {
  pot = Pot.of(stir_fry, [discard_of(:fat, [beef, oil, soy], :weight(70 * one))])
  expect grams(pot.deductions[0].taken) == ["50", "20", "0"]
}

test "a percentage is of what the earlier discards left" {
  half = discard_of(:everything, [soy], :percent(50 * one))
  expect grams(Pot.of(stir_fry, [half, half]).left) == ["500", "40", "30"]
}

test "a discard is offered what the earlier ones left, and a new one what they all left" {
  halves = [1, 2, 3].map(id => discard_of(:everything, [soy], :percent(50 * one), id: id))
  pot = Pot.of(stir_fry, halves)
  expect [1, 2, 3, 4].map(id => grams(pot.left_before(id))[2]) == ["120", "60", "30", "15"]
}

test "all of an ingredient can be discarded, and not a speck more" {
  expect Pot.of(stir_fry, [discard_of(:everything, [oil], :weight(40 * one))]).left[1].weight() == 0
  too_much = discard_of(:everything, [oil], :weight(40 * one + 1))
  expect Pot.of(stir_fry, [too_much]) fails :too_much(_, 40_000_000)
}

test "discards that each fit can't add up to more than went in" {
  discards = [
    discard_of(:everything, [beef], :weight(250 * one)),
    discard_of(:fat, [beef], :weight(60 * one)),
  ]
  expect Pot.of(stir_fry, discards) fails :too_much(_, 50_000_000)
  expect Pot.from_stand_in(SavedPot { ingredients: stir_fry, discards }) is none
}

test "fat can't be drained from a food whose fat is unknown" {
  skimmed = discard_of(:fat, [garlic], :percent(one))
  expect Pot.of([grams_of(garlic, 9)], [skimmed]) fails :unknown_fat(_, "Garlic")
}

data Step { kind: Kind, is_source: [Bool; 3], percent: u8 }

test "what's left matches a plain model in floating point" (steps: List<Step>) {
  foods = [beef, oil, soy]
  var fat = [100.0, 40.0, 0.0], lean = [400.0, 0.0, 120.0], discards = List<Discard>()
  for step in steps {
    percent = Int(step.percent) % 100 + 1
    var sources = List<food.Food>()
    for i in 0..3 {
      if not step.is_source[i] { continue }
      sources.push(foods[i])
      fat[i] *= 1.0 - F64(percent) / 100.0
      if step.kind == :everything { lean[i] *= 1.0 - F64(percent) / 100.0 }
    }

    discards.push(discard_of(step.kind, sources, :percent(percent * one)))
  }

  for i, portion in Pot.of(stir_fry, discards).left {
    expect (F64(portion.fat) / 1e6 - fat[i]).abs() < 0.001
    expect (F64(portion.lean) / 1e6 - lean[i]).abs() < 0.001
  }
}
