// The ways that a line of a method can start. Only `numbered` is a number of the cook's own.
type Start = numbered(digits: u64, is_long: Bool, has_bracket: Bool) | other(pick: u8) | blank

const other_starts: List<Text> = ["", "10 ", "1.5 ", "2.", "a) ", ". ", "1a. ", "- ", "Step 1. "]

test "the copied text has every line of a method, and numbers them only if the cook didn't" (
  starts: List<(Start, Bool)>,
) {
  var method = "", as_written = List<Text>(), numbered = List<Text>()
  for (start, is_indented) in starts {
    line = match start {
      :numbered(digits, is_long, has_bracket) => "{"{digits}".repeat(if is_long { 20 } else { 1 })}{if has_bracket { ")" } else { "." }} Mix."
      :other(pick) => "{other_starts[Int(pick) % other_starts.size]}Repeat step 2. Stir."
      :blank => Text("")
    }

    indented = "{if is_indented { "  " } else { "" }}{line}"
    method.add("{indented}\n")
    if start == :blank { continue }
    as_written.push(indented)
    numbered.push("{numbered.size + 1}. {line}")
  }

  expected = if starts.any(it => it.0 is :numbered(_, _, _)) { as_written } else { numbered }
  sections = whole(Recipe { ..Recipe.blank(1), method }).split_text("\n\n").list()
  expect (sections[1] == "Method\n{expected.join("\n")}") == not expected.is_empty()
}
