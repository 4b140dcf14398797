// Paints the nutrition panel as a picture, to go in a post.
import browser
import ./rules/food { Nutrient }
import ./rules/recipe { Recipe }
import ./rules/tally { Basis }
import ./words

const width = 560
const margin = 20
const text_width = width - 2 * margin
const column_width = 124
const row_height = 34

// The picture has this many pixels to each unit of the layout, so that it's sharp on a phone.
const sharpness = 2

type Pen = OffscreenCanvasRenderingContext2D

pub fn png(recipe: Recipe) -> File {
  // The height depends on how the text wraps, which a first painting finds out.
  height = paint(pen_for(OffscreenCanvas(1, 1)), recipe) + margin
  canvas = OffscreenCanvas(width * sharpness, height * sharpness)
  pen = pen_for(canvas)
  pen.scale(sharpness, sharpness)
  pen.fill_rect(0, 0, width, height)
  pen.fill_style = "white"
  pen.fill_rect(3, 3, width - 6, height - 6)
  pen.fill_style = "black"
  _ = paint(pen, recipe)
  blob = await canvas.convert_to_blob(type: "image/png")
  File([blob], "{recipe.name()} nutrition.png", type: "image/png")
}

fn pen_for(canvas: OffscreenCanvas) -> Pen {
  canvas.get_context("2d") else panic("a new canvas has no context")
}

// Each function that paints returns how far down it has reached.
fn paint(pen: Pen, recipe: Recipe) -> Int {
  // The row that has no label has the headings, in the same order as each row's figures.
  claim before row(label: label, cells: cells) {
    if label == "" { cells == ["Per serving", "Per 100 g", "Whole dish"] }
  }

  claim any row(label: label) returned _ { label == "" }
  claim any paragraph(text: text) returned _ { text == recipe.name() }
  claim any paragraph(text: text) returned _ { text == words.yield_of(recipe) }
  claim before nutrient_row(recipe: painted) { identical(painted, recipe) }
  claim every wanted in Nutrient.all { nutrient_row(nutrient: wanted) called }
  claim every note in words.footnotes(recipe) { paragraph(text: note) called }
  claim before paragraph(text: text) {
    text == "Nutrition"
      or text == recipe.name()
      or text == words.yield_of(recipe)
      or words.footnotes(recipe).has(text)
  }

  var y = paragraph(pen, "Nutrition", margin / 2, size: 44, is_bold: true)
  y = paragraph(pen, recipe.name(), y, size: 20, is_bold: true)
  y = paragraph(pen, words.yield_of(recipe), y, size: 16)
  y = rule(pen, y + 8, thickness: 10)
  set_font(pen, 14, is_bold: true)
  y = row(pen, "", Basis.all.map(it => Text(it.label)), y)
  for nutrient in Nutrient.all { y = nutrient_row(pen, recipe, nutrient, rule(pen, y)) }
  y = rule(pen, y, thickness: 6)
  for note in words.footnotes(recipe) { y = paragraph(pen, note, y + 8, size: 14) }
  y
}

fn nutrient_row(pen: Pen, recipe: Recipe, nutrient: Nutrient, top: Int) -> Int {
  claim row.calls.size == 1
  claim before row(label: label, cells: cells) {
    label == nutrient.label and cells == words.figures_of(recipe, nutrient)
  }

  is_part = nutrient.parent() is not none
  set_font(pen, if nutrient == :energy { 20 } else { 16 }, is_bold: not is_part)
  figures = words.figures_of(recipe, nutrient)
  row(pen, nutrient.label, figures, top, indent: if is_part { 14 } else { 0 })
}

fn row(pen: Pen, label: Str, cells: [Text], top: Int, indent: Int = 0) -> Int {
  // Each cell is painted once, as it stands, in its own column. They go from right to left.
  claim paint_cell.calls.size == cells.size
  claim before paint_cell(text: text, right: right) {
    cells.get(cells.size - 1 - paint_cell.calls.size) == text
      and right == width - margin - paint_cell.calls.size * column_width
  }

  baseline = top + 23
  pen.fill_text(label, margin + indent, baseline)
  pen.text_align = :right
  for from_right, cell in cells.reversed() {
    paint_cell(pen, cell, width - margin - from_right * column_width, baseline)
  }

  pen.text_align = :left
  top + row_height
}

// A claim can't name the browser's own calls, so `row`'s name this one.
fn paint_cell(pen: Pen, text: Str, right: Int, baseline: Int) {
  pen.fill_text(text, right, baseline, max_width: column_width - 8)
}

fn rule(pen: Pen, top: Int, thickness: Int = 1) -> Int {
  pen.fill_rect(margin, top, text_width, thickness)
  top + thickness
}

fn paragraph(pen: Pen, text: Str, top: Int, size: Int = 16, is_bold: Bool = false) -> Int {
  set_font(pen, size, is_bold: is_bold)
  var y = top
  for line in wrap(pen, text) {
    pen.fill_text(line, margin, y + size, max_width: text_width)
    y += size * 13 / 10
  }

  y
}

fn wrap(pen: Pen, text: Str) -> List<Text> {
  var lines = List<Text>()
  for word in text.words() {
    if lines.last() is some(last) and pen.measure_text("{last} {word}").width <= F64(text_width) {
      lines[lines.size - 1].add(" {word}")
    } else {
      lines.push(word)
    }
  }

  lines
}

fn set_font(pen: Pen, size: Int, is_bold: Bool = false) {
  weight = if is_bold { 800 } else { 400 }
  pen.font = "{weight} {size}px Helvetica, Arial, sans-serif"
}
