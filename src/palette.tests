import colors { ColorSupport }

// The color that's sent in place of this one, to a terminal that has only these colors.
fn sent_as(color: Color, support: ColorSupport) -> Color {
  output = tui.format_runs([tui.Run { text: "x", style: Style { color } }], support)
  (codes, _) = output.trim_prefix("\x1b[").cut('m')
  Style {}.after_codes(codes).color
}

test "in 256 colors, missing metal doesn't look like dull iron" {
  expect sent_as(chalk_shadow, :ansi256) != sent_as(glow(650 * degree), :ansi256)
}

test "in 16 colors, surplus metal doesn't look like the rest of a new bar" {
  expect sent_as(surplus, :ansi16) != sent_as(glow(bar.fire_heat), :ansi16)
}

fn each_support() -> ColorSupport { each(:ansi16, :ansi256, :true_color) }

// Positive if a color has more red in it than blue, and negative if it has less.
fn warmth(color: Color) -> Int {
  match color {
    :rgb(red, _, blue) => Int(red) - Int(blue)
    :numbered(n) if 16 <= n <= 231 => (Int(n) - 16) / 36 - (Int(n) - 16) % 6  // a 6 by 6 by 6 cube
    :red | :yellow | :numbered(9 | 11) => 1
    :blue | :cyan | :numbered(12 | 14) => -1
    else => 0
  }
}

test "on any color terminal, iron, surplus, missing metal and the background look different" {
  support = each_support()
  var irons = Set.of([cold_iron])
  for heat in bar.room_heat..=bar.fire_heat by degree { irons.add(glow(heat)) }
  for iron in irons {
    expect Set.of([iron, surplus, chalk_shadow, dark].map(color => sent_as(color, support))).size
      == 4
  }
}

test "on any color terminal, missing metal is blue" {
  expect warmth(sent_as(each(chalk, chalk_shadow), each_support())) < 0
}

test "on any color terminal, iron glows just when it will move" {
  support = each_support()
  for heat in bar.room_heat..=bar.fire_heat by degree {
    expect warmth(sent_as(glow(heat), support)).sign() == bar.flow(1, heat)
  }
}
