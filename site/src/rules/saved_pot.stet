// The form in which a pot is saved and backed up.
part of pot

// A heading or a waiting line, and its position among all the lines.
pub data Placed { position: Size, line: Line }

// The uncounted lines are saved apart, since older versions of the page have only the ingredients.
pub data SavedPot {
  ingredients: List<Ingredient>,
  discards: List<Discard>,
  uncounted: List<Placed>? = none,
}

// A pot is saved as its lines and discards, and isn't loaded if those take too much.
pub Pot is StandIn {
  fn stand_in(self) -> SavedPot {
    var placed = List<Placed>()
    for position, line in @lines {
      if line is not :counted(_) { placed.push(Placed { position, line }) }
    }

    uncounted: List<Placed>? = if placed.is_empty() { none } else { placed }
    SavedPot { ingredients: @ingredients(), discards: @discards(), uncounted }
  }

  fn from_stand_in(take saved: SavedPot) -> Pot? {
    var lines = saved.ingredients.map(it => Line.counted(it))
    for placed in saved.uncounted else [] {
      if placed.position > lines.size { return none }
      lines.insert(placed.position, placed.line)
    }

    Pot.of_lines(lines, saved.discards) catch _ { return none }
  }
}
