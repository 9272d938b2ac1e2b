// The colors of the smithy. It paints its own dark background, so that hot iron shows on any
// terminal. One with 16 or 256 colors is sent the nearest that it has, so these have to stay apart
// there too.
import extra/tui { Color, Style }
import ./bar { Heat, black_heat, degree }
import ./tempo { Pace }

pub const dark: Color = :rgb(18, 16, 16)
pub const chalk: Color = :rgb(110, 160, 235)
pub const chalk_shadow: Color = :rgb(30, 62, 140)
pub const surplus: Color = :rgb(255, 250, 236)
pub const cold_iron: Color = :rgb(140, 146, 156)

pub fn ink(color: Color) -> Style { Style { color, background: dark } }

pub const plain = ink(:rgb(210, 202, 190))
pub const faint = ink(:rgb(128, 122, 116))
pub const strong = Style { ..ink(:rgb(255, 200, 90)), bold: true }
pub const good = ink(:rgb(120, 205, 120))
pub const alarm = Style { ..ink(:rgb(255, 95, 80)), bold: true }

pub table pace_style(pace: Pace) -> Style {
  :slow   => good
  :steady => strong
  :quick  => alarm
}

pub fn glow(heat: Heat) -> Color {
  // Iron looks black just when it won't move.
  claim (result is :rgb(red, _, _) and red < 100) == (heat <= black_heat)

  glow_at(heat.ceil_div(degree))
}

table glow_at(degrees: Int) -> Color {
  0..=600     => :rgb(84, 80, 84)
  601..=675   => :rgb(112, 34, 30)
  676..=750   => :rgb(150, 30, 26)
  751..=825   => :rgb(188, 36, 22)
  826..=900   => :rgb(218, 62, 20)
  901..=975   => :rgb(238, 94, 18)
  976..=1050  => :rgb(250, 126, 20)
  1051..=1125 => :rgb(255, 156, 28)
  else        => :rgb(255, 186, 44)
}
