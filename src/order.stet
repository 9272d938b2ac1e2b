// The three things that can be ordered, and how well a bar fits each one's pattern.
import ./bar { Face, Section, Shape, section_count, stock }

pub table Order | title: Str | time_allowed: Duration | brief: Str {
  chisel        | "Chisel"   | 120s                   | "Draw the tip down to a wide, thin edge."
  hook          | "Hook"     | 150s                   | "Thin the shank, and heap the metal into a barb."
  spoon         | "Spoon"    | 180s                   | "Narrow the neck, and spread the bowl."
}

pub table pattern(order: Order) -> Shape {
  :chisel => Shape {
    thickness: [20, 20, 19, 19, 17, 15, 12, 9, 6, 3],
    width: [16, 15, 15, 15, 16, 17, 19, 21, 22, 24],
  }
  :hook   => Shape {
    thickness: [24, 22, 14, 10, 9, 8, 8, 10, 38, 24],
    width: [26, 22, 14, 12, 12, 12, 12, 13, 16, 14],
  }
  :spoon  => Shape {
    thickness: [16, 15, 14, 14, 15, 14, 9, 6, 7, 12],
    width: [18, 14, 10, 8, 8, 14, 30, 38, 36, 22],
  }
}

// Each pattern takes exactly the metal of one bar.
claim every order: Order {
  pattern(order).thickness.sum() + pattern(order).width.sum() == bar.total_metal
}

// A file will take care of being out by this many units.
pub const tolerance = 1

pub type Percent = Int where 0 <= it <= 100

// How many units this spot stands above the pattern. It's negative in a hollow.
pub fn Order.excess(self, shape: Shape, face: Face, at: Section) -> Int {
  shape.heights(face)[at] - pattern(self).heights(face)[at]
}

// The units by which a shape misses the pattern, beyond the tolerance.
fn Order.misfit(self, shape: Shape) -> Int {
  claim result >= 0

  var total = 0
  for at in 0..section_count {
    total += max(@excess(shape, :flat, at).abs() - tolerance, 0)
    total += max(@excess(shape, :edge, at).abs() - tolerance, 0)
  }

  total
}

// How much of a new bar's misfit has been put right. A bar that's been made worse gets 0.
pub fn Order.fit(self, shape: Shape) -> Percent {
  claim if shape == stock { result == 0 }
  claim (result == 100) == every at in 0..section_count {
    (shape.thickness[at] - pattern(self).thickness[at]).abs() <= tolerance
      and (shape.width[at] - pattern(self).width[at]).abs() <= tolerance
  }

  at_first = @misfit(stock)
  100 * max(at_first - @misfit(shape), 0) / at_first
}
