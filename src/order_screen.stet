// The order book, where the player chooses what to forge and learns how.
import extra/tui { Frame, Style }
import ./app { App }
import ./bar { fire_heat, section_count }
import ./forge_screen { minutes }
import ./order { Order, pattern }
import ./palette { faint, plain, strong }
import ./picture { Picture }

const piece_column = 38

pub const lesson = [
  "• Strike once, and your helper's sledge follows. Then it's your turn again.",
  "  Between blows, slide the bar or turn it, to bring a high spot (+) under the",
  "  hammers. Each blow squeezes metal into the next sections, and out sideways.",
  "• Strike early, and the helper swings faster and harder. Let a turn go by, and",
  "  the helper eases off. Rough out with heavy blows, and finish with light ones.",
  "  Cool iron hardly moves, so reheat it. A number within 2 of zero is a fit.",
  "• W waves the helper off, or back for your next blow. Alone there are no turns,",
  "  but your hammer takes half a second to come up. Alone you can also aim eight",
  "  peen blows a job: A sends metal toward the tongs, D to the tip, S sideways.",
]

pub fn draw(edit frame: Frame, app: App) {
  chosen = app.job.order
  frame.put(1, 0, "STRIKE IN YOUR TURN", strong)
  frame.put(3, 3, "Order     Time    Best", faint)
  for order in Order.all {
    best = if app.best_scores.get(order) is some(points) { "{points}" } else { "-" }
    line = " {order.title.pad_end(10)}{minutes(order.time_allowed)}{best.pad_start(8)} "
    style = if order == chosen { Style { ..strong, reverse: true } } else { plain }
    frame.put(2, 5 + 2 * Int(order), line, style)
  }

  colors = [palette.glow(fire_heat); section_count]
  Picture(chosen, pattern(chosen), :flat, colors)
    .draw_from_side(edit frame, piece_column, floor: 5, rows: 5)
  Picture(chosen, pattern(chosen), :edge, colors).draw_from_above(edit frame, piece_column, top: 7)
  frame.put(piece_column, 6, "from the side", faint)
  frame.put(piece_column, 12, "from above", faint)
  frame.put(piece_column, 0, chosen.brief, plain)

  for row, line in lesson { frame.put(1, 14 + row, line, plain) }
}
