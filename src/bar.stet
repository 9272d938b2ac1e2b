// The bar of iron, and what a blow does to it.
//
// The bar is a row of sections, from the tongs to the tip. Each holds some units of metal as
// thickness and some as width.
import ./ticks { tick }

pub const section_count = 10

// The thickness and the width of every section of a new bar.
pub const stock_size = 16
pub const total_metal = 2 * section_count * stock_size

// No blow makes a section thinner or narrower than this.
pub const thinnest = 2

// Heat is in thousandths of a degree Celsius, so that a moment's cooling is a whole number.
pub const degree = 1000
pub const room_heat = 20 * degree
pub const black_heat = 600 * degree  // Metal this cold doesn't move.
pub const fire_heat = 1200 * degree

// How long the fire takes to bring the coldest bar back to its own heat.
pub const reheat_time = 5s
const warming_per_tick = (fire_heat - room_heat).ceil_div(reheat_time / tick)

pub type Section = Int where 0 <= it < section_count
pub type Units = Int where 0 <= it <= total_metal
pub type Heat = Int where room_heat <= it <= fire_heat

// A blow's force is the number of units that it moves at the fire's heat.
pub type Force = Int where 1 <= it <= stock_size

// The side of the bar that's turned up. A blow on the flat thins it, and one on the edge narrows
// it.
pub type Face = flat | edge

pub fn Face.turned(self) -> Face {
  if self is :flat { :edge } else { :flat }
}

pub type Profile = [Units; section_count]

pub data Shape { thickness: Profile, width: Profile }

pub const stock = Shape {
  thickness: [stock_size; section_count],
  width: [stock_size; section_count],
}

// How tall each section stands when this face is up.
pub fn Shape.heights(self, face: Face) -> Profile {
  if face is :flat { @thickness } else { @width }
}

pub fn Shape.metal_at(self, at: Section) -> Int { @thickness[at] + @width[at] }

pub type Bar {
  pub readonly shape: Shape = stock,
  pub readonly heat: [Heat; section_count] = [fire_heat; section_count],
}
  // Metal is never made or lost.
  claim @shape.thickness.sum() + @shape.width.sum() == total_metal
  // The bar is never cut through.
  claim every at in 0..section_count {
    @shape.thickness[at] >= thinnest and @shape.width[at] >= thinnest
  }

pub fn Bar.new() -> Bar { Bar {} }

// How many units a blow moves, if the spot has that many to spare.
pub fn flow(force: Force, heat: Heat) -> Units {
  claim result <= force
  claim (result == 0) == (heat <= black_heat)

  // It's the force's share for how far the heat is from black to the fire's, rounded up.
  spec range = fire_heat - black_heat
  claim if heat > black_heat {
    (result - 1) * range < force * (heat - black_heat) <= result * range
  }

  if heat <= black_heat { return 0 }
  (force * (heat - black_heat)).ceil_div(fire_heat - black_heat)
}

pub proof fn harder_or_hotter_never_moves_less(light: Force, hard: Force, cool: Heat, hot: Heat) {
  require light <= hard, cool <= hot

  claim flow(light, cool) <= flow(hard, hot)
}

// What a blow that moves this many units adds to the height of a section, on the face that's up.
spec fn rise(section: Int, struck: Int, units: Int) -> Int {
  along = units - units / 3
  if section == struck {
    -units
  } else if (section - struck).abs() > 1 {
    0
  } else if struck == 0 or struck == section_count - 1 {
    along
  } else if section > struck {
    along.ceil_div(2)
  } else {
    along / 2
  }
}

// Whether this is what one blow makes of the bar `before`, in every section and on both faces.
pub spec fn Shape.is_struck_from(self, before: Bar, at: Section, face: Face, force: Force) -> Bool {
  was = before.shape
  height = if face is :flat { was.thickness[at] } else { was.width[at] }
  units = min(flow(force, before.heat[at]), height - thinnest)
  every section in 0..section_count {
    up = rise(section, at, units)
    sideways = if section == at { units / 3 } else { 0 }
    @thickness[section] == was.thickness[section] + if face is :flat { up } else { sideways }
      and @width[section] == was.width[section] + if face is :edge { up } else { sideways }
  }
}

// Whether only this section and its neighbors differ from `before`.
pub spec fn Shape.differs_only_near(self, before: Shape, at: Section) -> Bool {
  every other in 0..section_count {
    if (other - at).abs() > 1 {
      @thickness[other] == before.thickness[other] and @width[other] == before.width[other]
    }
  }
}

// How many units a spot gives up to a blow of this force.
fn Bar.give(self, at: Section, face: Face, force: Force) -> Units {
  min(flow(force, @heat[at]), @shape.heights(face)[at] - thinnest)
}

// Lands a blow on one section, and returns how many units it moved.
pub fn Bar.strike(edit self, at: Section, face: Face, force: Force) -> Units {
  spec before = old @shape
  claim result == min(flow(force, @heat[at]), before.heights(face)[at] - thinnest)
  claim @shape.heights(face)[at] == before.heights(face)[at] - result
  claim @shape.is_struck_from(old self, at, face, force)
  claim @heat == old @heat

  // A blow that moves anything sends some of it out of the section, and only next door.
  claim if result > 0 { @shape.metal_at(at) < before.metal_at(at) } else { @shape == before }
  claim every other in 0..section_count {
    if (other - at).abs() == 1 { @shape.metal_at(other) >= before.metal_at(other) }
  }

  claim @shape.differs_only_near(before, at)

  moved = @give(at, face, force)
  match face {
    :flat => squeeze(edit @shape.thickness, edit @shape.width, at, moved)
    :edge => squeeze(edit @shape.width, edit @shape.thickness, at, moved)
  }

  moved
}

// A third of the units bulge out sideways. The neighbors share the rest, and an odd unit goes
// toward the tip.
fn squeeze(edit struck: Profile, edit across: Profile, at: Section, units: Units) {
  bulge = units / 3
  along = units - bulge
  toward_tongs = if at == 0 { 0 } else if at == section_count - 1 { along } else { along / 2 }

  struck[at] -= units
  across[at] += bulge
  if at > 0 { struck[at - 1] += toward_tongs }
  if at < section_count - 1 { struck[at + 1] += along - toward_tongs }
}

// Where a blow of the peen sends its metal.
pub type Aim = toward_tongs | toward_tip | sideways

pub fn Aim.is_off_the_bar(self, at: Section) -> Bool {
  (self is :toward_tongs and at == 0) or (self is :toward_tip and at == section_count - 1)
}

// Whether this is the shape `before` with this many units moved from one spot to where they were
// aimed, and nothing else changed.
pub spec fn Shape.is_peened_from(
  self,
  before: Shape,
  at: Section,
  face: Face,
  aim: Aim,
  units: Int,
) -> Bool {
  every section in 0..section_count {
    is_next =
      (aim is :toward_tongs and section == at - 1) or (aim is :toward_tip and section == at + 1)
    up = if section == at { -units } else if is_next { units } else { 0 }
    across = if section == at and aim is :sideways { units } else { 0 }
    @thickness[section] == before.thickness[section] + if face is :flat { up } else { across }
      and @width[section] == before.width[section] + if face is :edge { up } else { across }
  }
}

// Lands an aimed blow on one section, and returns how many units it moved.
pub fn Bar.peen(edit self, at: Section, face: Face, force: Force, aim: Aim) -> Units {
  proved require not aim.is_off_the_bar(at)

  spec before = old @shape
  claim result == min(flow(force, @heat[at]), before.heights(face)[at] - thinnest)
  claim @shape.is_peened_from(before, at, face, aim, result)
  claim @heat == old @heat

  moved = @give(at, face, force)
  match face {
    :flat => drive(edit @shape.thickness, edit @shape.width, at, moved, aim)
    :edge => drive(edit @shape.width, edit @shape.thickness, at, moved, aim)
  }

  moved
}

fn drive(edit struck: Profile, edit across: Profile, at: Section, units: Units, aim: Aim) {
  struck[at] -= units
  match aim {
    :toward_tongs => struck[at - 1] += units
    :toward_tip => struck[at + 1] += units
    :sideways => across[at] += units
  }
}

// Whether this bar's heat is what's left of `before` after one tick out of the fire.
pub spec fn Bar.is_cooled_from(self, before: Bar, on_anvil: Section) -> Bool {
  every at in 0..section_count {
    metal = @shape.thickness[at] + @shape.width[at]
    loss = (before.heat[at] - room_heat) / (150 * (metal + stock_size))
    before.heat[at] - @heat[at] == if at == on_anvil { 2 * loss } else { loss }
  }
}

// Whether this bar's heat is that of `before` after one tick in the fire.
pub spec fn Bar.is_warmed_from(self, before: Bar) -> Bool {
  every at in 0..section_count {
    @heat[at] == min(before.heat[at] + warming_per_tick, fire_heat)
  }
}

// Whether this long in the fire is enough to bring all of the bar to the fire's heat.
pub spec fn Bar.is_hot_within(self, time: Duration) -> Bool {
  every at in 0..section_count { @heat[at] + time / tick * warming_per_tick >= fire_heat }
}

// One tick out of the fire. Slight sections cool sooner, and the anvil chills the one that's on it.
pub fn Bar.cool(edit self, on_anvil: Section) {
  claim @shape == old @shape
  claim every at in 0..section_count { @heat[at] <= (old @heat)[at] }
  claim @is_cooled_from(old self, on_anvil)

  for at in 0..section_count {
    ticks_to_cool = 150 * (@shape.metal_at(at) + stock_size)
    loss = (@heat[at] - room_heat) / ticks_to_cool
    @heat[at] -= if at == on_anvil { 2 * loss } else { loss }
  }
}

// One tick in the fire.
pub fn Bar.warm(edit self) {
  claim @shape == old @shape
  claim @is_warmed_from(old self)

  for edit heat in @heat { heat = min(heat + warming_per_tick, fire_heat) }
}
