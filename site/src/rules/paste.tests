import ../samples/foods
import ./micros { grams_text, one }

fn outcomes(pasted: Str) -> List<Text> {
  read_list(pasted, foods.all, []).map(line => match line {
    :counted(it) => "{it.food.name} {grams_text(it.weight())}"
    :heading(it) => "heading {it.text}"
    :waiting(it) => "waiting {it.text}"
  })
}

const counted: List<(Text, Text)> = [
  ("2 tomatoes", "Tomato 246 g"),
  ("1 sweet potato", "Sweet potato 130 g"),
  ("2 celery stalks", "Celery 80 g"),
  ("1 cup whole milk", "Milk, whole 244 g"),
  ("2 small eggs", "Egg, large 100 g"),
  ("1 liter water", "Water 1,000 g"),
  ("1 tsp freshly ground black pepper", "Black pepper 2.3 g"),
  ("100 kg potatoes", "Potato 100,000 g"),
  ("2 eggs:", "Egg, large 100 g"),
  ("3 onions", "Onion 330 g"),
  ("350g pasta", "Pasta, dry 350 g"),
  ("1 1/2 cups sugar", "Sugar 300 g"),
  ("1½ cups sugar", "Sugar 300 g"),
  ("1,000 g flour", "Flour, all-purpose 1,000 g"),
  ("1.250 kg potatoes", "Potato 1,250 g"),
  ("1.500 l water", "Water 1,500 g"),
  ("2.5 g salt", "Salt 2.5 g"),
  ("2 tbsp. honey", "Honey 42.4 g"),
  // README.md gives these three as limits.
  ("3 L eggs", "Egg, large 3,081 g"),
  ("500 g fresh pasta", "Pasta, dry 500 g"),
  ("1 lb kidney beans", "Kidney beans, canned and drained 454 g"),
]

const waiting: List<(Text, Reason)> = [
  ("2 salmon", :unweighable(["Salmon"])),
  ("2 garlic", :unweighable(["Garlic"])),
  ("1/2 tsp pepper", :no_food),
  ("1 cup peanuts", :no_food),
  ("2 cups cooked rice", :no_food),
  ("400 g tomatoes", :several_foods(["Tomato", "Tomatoes, canned"])),
  ("1 (28 oz) can tomatoes", :no_food),
  ("2-3 tbsp honey", :no_amount),
  ("1 lb 4 oz pork belly", :no_food),
  ("Salt, to taste", :no_amount),
  ("200 kg potatoes", :unweighable(["Potato"])),
  ("Salt", :no_amount),
  ("2-3 eggs", :no_amount),
  ("1-½ onions", :no_amount),
  ("0 eggs", :unweighable(["Egg, large"])),
  ("2 onion slices", :unweighable(["Onion"])),
  ("2 14-oz cans:", :no_amount),
  ("100 g", :no_food),
  ("5# potatoes", :no_amount),
  ("3. Onion", :no_amount),
  ("3. Onion:", :no_amount),
  ("11/2 cups sugar", :no_amount),
  ("1.000 g flour", :no_amount),
]

test "a line that one food fits is counted" {
  for (text, outcome) in counted { expect outcomes(text) == [outcome] }
}

test "any other line waits as it was pasted, with its reason" {
  for (text, reason) in waiting {
    expect read_list(text, foods.all, []) == [:waiting(Waiting { id: 1, text, reason })]
  }
}

test "a food's whole name is never counted as another food" {
  for food in foods.all {
    expected = if food.name == "Tomato" { "waiting 5 g Tomato" } else { "{food.name} 5 g" }
    expect outcomes("5 g {food.name}") == [expected]
  }
}

type Kind = counts | waits | heads | blank

test "no line is lost, whatever bullets and spaces are around it" (lines: List<(Kind, u8, u8)>) {
  bullets = ["", "- ", "*", " • ", "\t-\u{a0}"]
  endings = ["\n", "\r\n", " \u{a0}\n"]
  var pasted = "", expected = List<Text>()
  for (kind, pick, style) in lines {
    (good, bad) = (counted[Int(pick) % counted.size], waiting[Int(pick) % waiting.size].0)
    (text, outcome) = match kind {
      :counts => good
      :waits => (bad, "waiting {bad}")
      :heads => ("Part {pick}:", "heading Part {pick}:")
      :blank => (Text(""), Text(""))
    }

    pasted.add("{bullets[Int(style) % 5]}{text}{endings[Int(style) % 3]}")
    if kind != :blank { expected.push(outcome) }
  }

  if expected.size > 100 {
    expect outcomes(pasted) fails :too_many(_)
  } else {
    expect outcomes(pasted) == expected
  }
}

test "a list can have 100 lines of 200 characters, and no more" {
  longest = "é".repeat(200)
  expect outcomes("• {longest}\n\n".repeat(100)).size == 100
  expect outcomes("Sauce:\n".repeat(101)) fails :too_many(101)
  expect outcomes("2 eggs\n{longest}é") fails :too_long(_)
}

type Small = Int where 1 <= it <= 20
type Digit = Int where 0 <= it <= 9
type Places = List<Digit> where 1 <= it.size <= 4

type Number =
  | whole(Small)
  | decimal(whole: Small?, mark_is_bare: Bool, places: Places)
  | fraction(whole: Small?, top: Small, bottom: Small)
  | half(whole: Small?)

// How a cook writes the number, and what they mean by it.
fn Number.written(self) -> (Text, Int) {
  match self {
    :whole(count) => ("{count}", count * one)
    :decimal(whole, mark_is_bare, places) => {
      var text = whole.map(it => "{it}.") else if mark_is_bare { "." } else { "0." }
      var meant = (whole else 0) * one, place = one
      for digit in places {
        place /= 10
        text.add("{digit}")
        meant += digit * place
      }

      (text, meant)
    }
    :fraction(whole, top, bottom) => (
      "{whole.map(it => "{it} ") else ""}{top}/{bottom}",
      (whole else 0) * one + top * one / bottom,
    )
    :half(whole) => ("{whole.map(it => "{it}") else ""}½", (whole else 0) * one + one / 2)
  }
}

fn read_one(text: Str) -> Line { read_list(text, foods.all, [])[0] }

fn waits_for_an_amount(text: Str) -> Bool {
  read_one(text) == :waiting(Waiting { id: 1, text, reason: :no_amount })
    and pasted_line.read(text).quantity is none
}

test "a number is counted as what it says, unless it can be read in two ways" (number: Number) {
  (written, meant) = number.written()
  if meant == 0 { return }
  for (unit, is_small, times) in [
    ("", false, 1), ("g", true, 1), ("Grams", true, 1), ("mL.", true, 1), ("kg", false, 1),
    ("oz", false, 1), ("cups", false, 1), ("l", false, 1000), ("litres", false, 1000),
  ] {
    is_ambiguous = match number {
      :decimal(whole, _, places) => is_small and whole is not none and places.size == 3
      :fraction(_, top, bottom) => top >= bottom
      else => false
    }

    for gap in ["", " ", "\u{a0}"] {
      text = "{written}{gap}{unit} onions"
      if is_ambiguous {
        expect waits_for_an_amount(text)
      } else {
        expect read_one(text).ingredient()?.measure.quantity == meant * times
      }
    }
  }
}

test "a number that ends in any sign waits" (number: Number, other: Char) {
  for sign in "!\"#$%&'()*+,-./:;<=>?@[\\]^_`\{|}~°×–\u{2044}⅜{other}".chars {
    // These would just make another number, or start a word.
    if sign.is_digit() or "⅛¼⅓½⅔¾".contains("{sign}") or unicode.is_letter(sign) { continue }
    if unicode.trim("{sign}").is_empty() { continue }
    for rest in [" onions", "onions", " cups onions"] {
      expect waits_for_an_amount("{number.written().0}{sign}{rest}")
    }
  }
}
