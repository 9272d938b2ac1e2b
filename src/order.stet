// The three things that can be ordered, and how well a bar fits each one's pattern.
import ./bar { Face, Section, Shape, section_count, stock }

pub table Order | title: Str | time_allowed: Duration | brief: Str {
  chisel        | "Chisel"   | 90s                    | "Draw the tip down to a wide, thin edge."
  spoon         | "Spoon"    | 150s                   | "Narrow the neck, and spread the bowl."
  hook          | "Hook"     | 150s                   | "Flatten the shank, and heap up the tip."
}

// Blows spread metal both ways, so carrying it twice as far takes four times the work. A pattern
// should find its metal within a few sections of where it's wanted.
pub table pattern(order: Order) -> Shape {
  :chisel => Shape {
    thickness: [18, 18, 19, 19, 18, 16, 13, 10, 6, 3],
    width: [16, 14, 13, 13, 14, 17, 20, 23, 25, 25],
  }
  :spoon  => Shape {
    thickness: [16, 16, 17, 18, 18, 15, 8, 5, 6, 10],
    width: [20, 17, 13, 10, 9, 12, 26, 34, 32, 18],
  }
  :hook   => Shape {
    thickness: [18, 17, 13, 10, 9, 8, 8, 9, 15, 35],
    width: [18, 19, 21, 22, 22, 21, 18, 13, 10, 14],
  }
}

// Each pattern takes exactly the metal of one bar.
claim every order: Order {
  pattern(order).thickness.sum() + pattern(order).width.sum() == bar.total_metal
}

// A file will take care of being out by this many units.
pub const tolerance = 2

pub type Percent = Int where 0 <= it <= 100

// How many units this spot stands above the pattern. It's negative in a hollow.
pub fn Order.excess(self, shape: Shape, face: Face, at: Section) -> Int {
  shape.heights(face)[at] - pattern(self).heights(face)[at]
}

// How many units of a shape are more than two away from the pattern.
pub spec fn Order.units_out(self, shape: Shape) -> Int {
  wanted = pattern(self)
  range_list(0, section_count).sum(
    at => max((shape.thickness[at] - wanted.thickness[at]).abs() - 2, 0)
      + max((shape.width[at] - wanted.width[at]).abs() - 2, 0)
  )
}

// Whether no spot of `fine` is further from the pattern than the same spot of `rough`.
pub spec fn Order.is_nowhere_worse(self, fine: Shape, rough: Shape) -> Bool {
  wanted = pattern(self)
  every at in 0..section_count {
    (fine.thickness[at] - wanted.thickness[at]).abs()
        <= (rough.thickness[at] - wanted.thickness[at]).abs()
      and (fine.width[at] - wanted.width[at]).abs() <= (rough.width[at] - wanted.width[at]).abs()
  }
}

// The units by which a shape misses the pattern, beyond the tolerance.
fn Order.misfit(self, shape: Shape) -> Int {
  claim result >= 0
  claim result == @units_out(shape)

  var total = 0
  for at in 0..section_count {
    total += max(@excess(shape, :flat, at).abs() - tolerance, 0)
    total += max(@excess(shape, :edge, at).abs() - tolerance, 0)
  }

  total
}

// How much of a new bar's misfit has been put right. A bar that's been made worse gets 0.
pub fn Order.fit(self, shape: Shape) -> Percent {
  spec to_put_right = @units_out(stock)
  claim to_put_right > 0 and result == 100 * max(to_put_right - @units_out(shape), 0) / to_put_right
  claim if shape == stock { result == 0 }
  claim (result == 100) == every at in 0..section_count {
    (shape.thickness[at] - pattern(self).thickness[at]).abs() <= tolerance
      and (shape.width[at] - pattern(self).width[at]).abs() <= tolerance
  }

  at_first = @misfit(stock)
  100 * max(at_first - @misfit(shape), 0) / at_first
}

pub proof fn a_closer_shape_never_fits_worse(order: Order, rough: Shape, fine: Shape) {
  claim if order.is_nowhere_worse(fine, rough) { order.units_out(fine) <= order.units_out(rough) }
  claim if order.units_out(fine) <= order.units_out(rough) { order.fit(fine) >= order.fit(rough) }
}
