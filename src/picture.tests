import ./bar { stock }
import ./frames { eighths_in }

fn picture_of(order: Order, shape: Shape, face: Face) -> Picture {
  Picture(order, shape, face, [palette.cold_iron; section_count])
}

fn rows_of(frame: Frame) -> List<Text> { frame.text().lines().map(line => "{line.trim_end()}") }

test "a finished chisel tapers to its edge" {
  var frame = Frame.new((40, 3))
  picture_of(:chisel, pattern(:chisel), :flat).draw_from_side(edit frame, 0, 2, 3)
  expect rows_of(frame) == [
    "▂▂▂▂▂▂▂▂▃▃▃▃▃▃▃▃▂▂▂▁▁", "███████████████████████▇▆▅▅▄▃▂▂▁",
    "████████████████████████████████▇▆▆▅▄▃▃▃",
  ]
}

test "surplus and missing metal can be told apart without color" {
  var frame = Frame.new((40, 5))
  picture_of(:hook, stock, :flat).draw_from_side(edit frame, 0, 4, 5)
  expect rows_of(frame)[2].ends_with("░░░░") and rows_of(frame)[3].contains("▓▓▓▓▓▓▓")
}

test "a piece that's too tall is cut off, and not drawn over what's above" {
  var frame = Frame.new((40, 5))
  picture_of(:hook, pattern(:hook), :flat).draw_from_side(edit frame, 0, 4, 2)
  expect rows_of(frame)[..3].all(row => row.is_empty())
}

test "from above, a spoon's bowl reaches out on both sides" {
  var frame = Frame.new((40, 6))
  picture_of(:spoon, pattern(:spoon), :edge).draw_from_above(edit frame, 0, 0)
  rows = rows_of(frame)
  expect rows[0].trim() == "▁▁▁▁" and rows[5].trim() == "▇▇▇▇"
}

test "the gauge gives each section's distance from the pattern" {
  var frame = Frame.new((40, 1))
  picture_of(:chisel, stock, :flat).draw_gauge(edit frame, 0, 0)
  expect rows_of(frame) == [" -2  -2  -3  -3  -2   0  +3  +6 +10 +13"]
}

test "a number is green just when it's within two of zero" {
  excess = each(-4..=4)
  var shape = pattern(:chisel), frame = Frame.new((40, 1))
  shape.width[0] += excess
  picture_of(:chisel, shape, :edge).draw_gauge(edit frame, 0, 0)
  color = frame.runs()[0][0].style.color
  expect color
    == if excess > 2 { surplus } else if excess < -2 { chalk } else { palette.good.color }
}

// How many eighths of a cell have this color, in the whole frame.
fn area_of(color: Color, frame: Frame) -> Int { eighths_in(frame, color, 0, frame.rows - 1).sum() }

test "from above, a spot that's six units too narrow has some blue" {
  var worked = bar.Bar.new(), frame = Frame.new((2, 6))
  _ = worked.strike(7, :flat, 4)
  expect Order.chisel.excess(worked.shape, :edge, 7) == -6

  // Only the middle of that section falls inside the frame.
  picture_of(:chisel, worked.shape, :edge).draw_from_above(edit frame, -7 * section_columns - 1, 0)
  expect area_of(chalk_shadow, frame) > 0
}

test "every spot is drawn at its size, and pale or blue if it's over or under by more than two" {
  is_from_above = each(false, true)
  for wanted in bar.thinnest..=48 {
    for metal in bar.thinnest..=48 {
      picture = Picture {
        metal: [metal; section_count],
        wanted: [wanted; section_count],
        colors: [palette.cold_iron; section_count],
      }

      var frame = Frame.new((1, 6))
      if is_from_above {
        picture.draw_from_above(edit frame, 0, 0)
      } else {
        picture.draw_from_side(edit frame, 0, 5, 6)
      }

      (pale, blue) = (area_of(surplus, frame), area_of(chalk_shadow, frame))
      expect area_of(palette.cold_iron, frame) + pale
        == if is_from_above { metal.round_up(2) } else { metal }
      expect if pale > 0 { metal > wanted } else { metal <= wanted + 2 }
      expect if blue > 0 { metal < wanted } else { metal >= wanted - 2 }
    }
  }
}
