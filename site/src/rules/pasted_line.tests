import ./micros
import ./second_amount { has_second_amount }

fn parts(text: Str) -> Text {
  line = read(text)
  "{line.quantity.map(it => micros.exact_text(it)) else "?"}|{unit_of(line).label()}|{line.words}"
}

test "a line is an amount, a unit and the cook's words" {
  expect parts("2 tablespoons olive oil") == "2|tbsp|olive oil"
  expect parts("1 can of tomatoes") == "1|cans|of tomatoes"
  expect parts("1\u{a0}½\u{a0}cups\tWhole Milk") == "1.5|cups|Whole Milk"
  expect parts("1 liter water") == "1000|ml|water"
  expect parts("250 salmon") == "250|whole|salmon"
  expect parts("Salt, to taste") == "?|whole|Salt, to taste"
  expect parts(each("2-3 tbsp honey", "2 – 3 tbsp honey", "–3 tbsp honey")) == "?|tbsp|honey"
}

test "a number that isn't clear leaves the unit and the words" {
  expect parts(each("3. onions", "3, onions", "2) onions", "5# onions", "1⅜ onions"))
    == "?|whole|onions"
  expect parts(each("11/2 cups sugar", "1\u{2044}2 cup sugar")) == "?|cups|sugar"
  expect parts(each("1.000 g flour", "1,250.500g flour")) == "?|g|flour"
  for text in ["28-oz can tomatoes", "1(28 oz) can tomatoes", "2% milk"] {
    expect parts(text) == "?|whole|{text}"
  }
}

test "a piece's name may come later, if there's no unit after the amount" {
  expect parts("3 garlic cloves, minced") == "3|cloves|garlic, minced"
  expect parts(each("3 garlic (Cloves)", "3 garlic-cloves", "3 garlic, cloves"))
    == "3|cloves|garlic"
  expect parts("2 large cloves of garlic") == "2|cloves|large garlic"
  expect parts("1 onion, sliced") == "1|whole|onion, sliced"
  expect parts("9 g garlic cloves") == "9|g|garlic cloves"
}

fn names(text: Str, name: Str) -> Bool {
  foods_named(read(text), [Food { id: 1, name, per_100_g: Map() }]).size == 1
}

test "plurals are ignored, either way round" {
  for (single, many) in [
    ("tomato", "Tomatoes"), ("peach", "Peaches"), ("berry", "Berries"), ("cookie", "Cookies"),
    ("chili", "Chilies"), ("bay leaf", "Bay leaves"), ("olive", "Olives"),
  ] {
    expect names("1 g {single}", many) and names("1 g {many}", single)
  }
}

test "whole words are compared, and punctuation isn't" {
  expect names("1 cup ALL PURPOSE flour.", "Flour, all-purpose")
  expect names("1 tsp “bakers” yeast—fresh", "Baker’s yeast")
  expect names("2 cinnamon sticks", "Cinnamon stick")
  expect not names("2 cups milk", "2% milk") and not names("1 chicken", "Whole chicken")
  expect not names("1 cup buttermilk", "Butter") and not names("1 cup butter", "Buttermilk")
  expect not names("1 ⅜ onions", "Onion") and not names("1 g pates", "Pat")
}

test "any text can be read" (text: Text) {
  _ = names("{each("", "2 ", "2 a cans", "2")}{text}", text)
  _ = has_second_amount(text)
}
