data Blow { at: Section, face: Face, force: Force }

expect flow(9, fire_heat) == 9
expect flow(9, 900 * degree) == 5
expect flow(9, black_heat + 1) == 1
expect flow(9, black_heat) == 0

test "a blow on the flat thins a section, widens it, and thickens its neighbors" {
  var bar = Bar.new()
  expect bar.strike(4, :flat, 7) == 7
  expect bar.shape.thickness == [16, 16, 16, 18, 9, 19, 16, 16, 16, 16]
  expect bar.shape.width == [16, 16, 16, 16, 18, 16, 16, 16, 16, 16]
}

test "a blow on an end sends its metal to the one neighbor" {
  var bar = Bar.new()
  _ = bar.strike(0, :edge, 6)
  _ = bar.strike(9, :edge, 3)
  expect bar.shape.width == [10, 20, 16, 16, 16, 16, 16, 16, 18, 13]
  expect bar.shape.thickness == [18, 16, 16, 16, 16, 16, 16, 16, 16, 17]
}

test "a spot that's been beaten thin gives no more" {
  var bar = Bar.new()
  expect bar.strike(3, :flat, 9) == 9
  expect bar.strike(3, :flat, 9) == 5
  expect bar.strike(3, :flat, 9) == 0
  expect bar.shape.thickness[3] == thinnest
}

test "it's the heat of the spot that counts" {
  var bar = Bar.new()
  bar.heat[2] = black_heat
  expect bar.strike(2, :flat, 9) == 0 and bar.shape == stock
  expect bar.strike(3, :flat, 9) == 9
}

test "the peen puts all that it moves in one place" {
  var bar = Bar.new()
  expect bar.peen(1, :flat, 2, :toward_tongs) == 2
  expect bar.peen(4, :flat, 2, :sideways) == 2
  expect bar.peen(8, :edge, 2, :toward_tip) == 2
  expect bar.peen(6, :edge, 1, :sideways) == 1
  expect bar.shape.thickness == [18, 14, 16, 16, 14, 16, 17, 16, 16, 16]
  expect bar.shape.width == [16, 16, 16, 16, 18, 16, 15, 16, 14, 18]
}

test "any run of blows keeps all of the metal" (blows: List<Blow>) {
  var bar = Bar.new()
  for blow in blows { _ = bar.strike(blow.at, blow.face, blow.force) }
  expect bar.shape.thickness.sum() + bar.shape.width.sum() == 320
}

fn Bar.cool_for(edit self, time: Duration, on_anvil: Section) {
  for _ in 0..time / tick { @cool(on_anvil) }
}

test "a bar can be worked for half a minute, and is black after a whole one" {
  var bar = Bar.new()
  bar.cool_for(30s, 0)
  expect flow(9, bar.heat[5]) == 3
  bar.cool_for(30s, 0)
  expect bar.heat.all(heat => heat <= black_heat)
}

test "a slight section cools sooner, and so does the one on the anvil" {
  var bar = Bar.new()
  _ = bar.strike(7, :flat, 9)
  bar.cool_for(10s, 0)
  expect bar.heat[7] < bar.heat[3] and bar.heat[0] < bar.heat[3]
}

test "one reheating is enough for the coldest bar" {
  var bar = Bar { heat: [room_heat; section_count] }
  for _ in 0..reheat_time / tick { bar.warm() }
  expect bar.heat.all(heat => heat == fire_heat)
}
