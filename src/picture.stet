// Draws one face of a piece of iron over its pattern. A unit of metal is an eighth of a row.
import extra/tui { Color, Frame, Style }
import ./bar { Face, Profile, Section, Shape, section_count }
import ./order { Order, pattern, tolerance }
import ./palette { chalk, chalk_shadow, dark, ink, surplus }

pub const section_columns = 4

const eighths = [" ", "▁", "▂", "▃", "▄", "▅", "▆", "▇", "█"]

pub data Picture {
  metal: Profile,
  wanted: Profile,
  colors: [Color; section_count],
  columns_per_section: Int = section_columns,
}

pub fn Picture.new(
  order: Order,
  shape: Shape,
  face: Face,
  colors: [Color; section_count],
) -> Picture {
  Picture { metal: shape.heights(face), wanted: pattern(order).heights(face), colors }
}

// The pattern by itself, in chalk. It's drawn shorter than a piece, so that it fits beside one.
pub fn Picture.of_pattern(order: Order, face: Face) -> Picture {
  whole = Picture(order, pattern(order), face, [chalk; section_count])
  Picture { ..whole, columns_per_section: 3 }
}

pub spec fn Picture.is_of(self, order: Order, shape: Shape, face: Face) -> Bool {
  match face {
    :flat => @metal == shape.thickness and @wanted == pattern(order).thickness
    :edge => @metal == shape.width and @wanted == pattern(order).width
  }
}

// Draws it standing on the row `floor`. What's taller than `rows` is cut off.
pub fn Picture.draw_from_side(self, edit frame: Frame, left: Int, floor: Int, rows: Int) {
  for column in 0..section_count * @columns_per_section {
    stack = @stack_at(column)
    for level in 0..rows {
      if stack.cell(level) is some(cell) {
        cell.draw_upright(edit frame, left + column, floor - level)
      }
    }
  }
}

// A picture from the side, and where it has been drawn, so that things can be put over it without
// blacking out the metal.
pub data Backdrop { picture: Picture, left: Int, floor: Int, rows: Int }

fn Backdrop.stack_at(self, column: Int, row: Int) -> Stack? {
  columns = section_count * @picture.columns_per_section
  is_inside = 0 <= column - @left < columns and 0 <= @floor - row < @rows
  if is_inside { @picture.stack_at(column - @left) } else { none }
}

// If the metal fills only part of this cell, returns the glyph for that part.
pub fn Backdrop.surface_at(self, column: Int, row: Int) -> Str? {
  stack = try @stack_at(column, row)
  depth = stack.metal - 8 * (@floor - row)
  if 0 < depth < 8 { eighths[depth] } else { none }
}

// The one color that best stands for this cell. If it has any metal, that's the metal's.
pub fn Backdrop.color_at(self, column: Int, row: Int) -> Color {
  stack = @stack_at(column, row) else return dark
  match stack.cell(@floor - row) {
    none => dark
    some(:solid(_, style)) => style.background
    some(:split(depth, inner, outer)) => if depth >= 4 or @surface_at(column, row) is not none {
      inner
    } else {
      outer
    }
  }
}

// Writes the text on the picture's own colors, in place of the style's background.
pub fn Backdrop.put_over(self, edit frame: Frame, left: Int, row: Int, text: Str, style: Style) {
  for offset, glyph in text.char_list() {
    column = left + offset
    frame.put(column, row, "{glyph}", Style { ..style, background: @color_at(column, row) })
  }
}

// Draws it in the six rows from `top`, with half on each side of their middle.
pub fn Picture.draw_from_above(self, edit frame: Frame, left: Int, top: Int) {
  for column in 0..section_count * @columns_per_section {
    whole = @stack_at(column)
    half = Stack { ..whole, metal: whole.metal.ceil_div(2), wanted: whole.wanted.ceil_div(2) }
    for level in 0..3 {
      cell = half.cell(level) else continue
      cell.draw_upright(edit frame, left + column, top + 2 - level)
      cell.draw_hanging(edit frame, left + column, top + 3 + level)
    }
  }
}

// Writes how far each section is over or under the pattern. The one that's `marked` stands out,
// and one that's `underlined` does so more quietly.
pub fn Picture.draw_gauge(
  self,
  edit frame: Frame,
  left: Int,
  row: Int,
  marked: Section? = none,
  underlined: Section? = none,
) {
  for at in 0..section_count {
    excess = @metal[at] - @wanted[at]
    text = if excess > 0 { "+{excess}" } else { "{excess}" }
    style = if excess > tolerance {
      Style { ..ink(surplus), bold: true }
    } else if excess < -tolerance {
      ink(chalk)
    } else {
      palette.good
    }

    padded = text.pad_start(@columns_per_section - 1).pad_end(@columns_per_section)
    frame.put(left + at * @columns_per_section, row, padded, Style {
      ..style,
      reverse: marked == at,
      underline: underlined == at,
    })
  }
}

// One column of the picture, in eighths of a row. `is_fit` is judged before any scaling.
data Stack { metal: Int, wanted: Int, is_fit: Bool, color: Color }

fn Picture.stack_at(self, column: Int) -> Stack {
  (metal, wanted) = (@smoothed(@metal, column), @smoothed(@wanted, column))
  Stack {
    metal,
    wanted,
    is_fit: (metal - wanted).abs() <= tolerance,
    color: @colors[column / @columns_per_section],
  }
}

// A section's outer columns lean toward its neighbors, so that the outline is a curve.
fn Picture.smoothed(self, profile: Profile, column: Int) -> Int {
  at = column / @columns_per_section
  beside = match column % @columns_per_section {
    0 if at > 0 => at - 1
    offset if offset == @columns_per_section - 1 and at < section_count - 1 => at + 1
    else => at
  }

  (2 * profile[at] + profile[beside] + 1) / 3
}

// A character has two colors, so a cell is `depth` eighths of one, and the rest of another.
type Cell = solid(glyph: Text, style: Style) | split(depth: Int, inner: Color, outer: Color)

// Where there's no color, the shaded glyphs tell whole cells of surplus and missing metal apart.
fn Stack.cell(self, level: Int) -> Cell? {
  metal = (@metal - 8 * level).clamp(0, 8)
  wanted = (@wanted - 8 * level).clamp(0, 8)
  match (metal, wanted) {
    (0, 0) => none
    (8, 8) => :solid("█", Style { color: @color, background: @color })
    (8, 0) => :solid("▓", Style { color: surplus, background: surplus })
    (0, 8) => :solid("░", Style { color: chalk_shadow, background: chalk_shadow })
    (8, _) => :split(wanted, @color, surplus)
    (0, _) => :split(wanted, chalk_shadow, dark)

    // If both end inside the cell, there's no third color for the gap, so a miss is overstated.
    _ if @is_fit and 0 < wanted < 8 => :split(metal, @color, dark)
    _ if metal > wanted => :split(metal, surplus, dark)
    else => :split(metal, @color, chalk_shadow)
  }
}

fn Cell.draw_upright(self, edit frame: Frame, column: Int, row: Int) {
  match self {
    :solid(glyph, style) => frame.put(column, row, glyph, style)
    :split(depth, inner, outer) =>
      frame.put(column, row, eighths[depth], Style { color: inner, background: outer })
  }
}

// There are no glyphs that fill eighths from the top, so this reverses those that leave them empty.
fn Cell.draw_hanging(self, edit frame: Frame, column: Int, row: Int) {
  match self {
    :solid(glyph, style) => frame.put(column, row, glyph, style)
    :split(depth, inner, outer) => frame.put(column, row, eighths[8 - depth], Style {
      color: inner,
      background: outer,
      reverse: true,
    })
  }
}
