import colors { ColorSupport }

// The color that's sent in place of this one, to a terminal that has only these colors.
fn sent_as(color: Color, support: ColorSupport) -> Color {
  output = tui.format_runs([tui.Run { text: "x", style: Style { color } }], support)
  (codes, _) = output.trim_prefix("\x1b[").cut('m')
  Style {}.after_codes(codes).color
}

test "in 256 colors, missing metal doesn't look like dull iron" {
  expect sent_as(chalk_shadow, :ansi256) != sent_as(glow(650 * degree), :ansi256)
}

test "in 16 colors, surplus metal doesn't look like the rest of a new bar" {
  expect sent_as(surplus, :ansi16) != sent_as(glow(bar.fire_heat), :ansi16)
}
