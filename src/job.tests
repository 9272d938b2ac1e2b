import ./bar { fire_heat, stock }

fn Job.wait(edit self, time: Duration) {
  for _ in 0..time / tick { @advance() }
}

fn begun() -> Job {
  var job = Job.new(:chisel)
  job.make_move(:strike)
  job
}

test "nothing happens until the first blow" {
  var job = Job.new(:chisel)
  job.make_move(:reheat)
  job.make_move(:wave)
  job.make_move(:hand_in)
  job.wait(10s)
  expect job == Job.new(:chisel)
}

test "the sledge lands on whatever has been brought under it" {
  var job = begun()
  expect job.last_impact == :hand(2)
  job.make_move(:slide_right)
  job.make_move(:slide_right)
  job.make_move(:turn)
  job.wait(890ms)
  expect job.bar.shape.width == stock.width
  job.wait(10ms)
  expect job.last_impact == :sledge(:slow, 4)
  expect job.bar.shape.width == [16, 16, 17, 12, 18, 16, 16, 16, 16, 16]
}

test "the bar can't be slid off the anvil" {
  var job = begun()
  for _ in 0..20 { job.make_move(:slide_left) }
  expect job.at == 9
  for _ in 0..20 { job.make_move(:slide_right) }
  expect job.at == 0
}

test "a second blow in one gap is a fault" {
  var job = begun()
  job.make_move(:strike)
  expect job.faults == 1 and job.last_impact == :out_of_turn and job.bar == begun().bar
}

test "reheating takes five seconds, in which no blow reaches the bar" {
  var job = begun()
  job.wait(40s)
  job.make_move(:strike)
  shape = job.bar.shape
  job.make_move(:reheat)
  job.wait(4990ms)
  job.make_move(:reheat)
  job.make_move(:strike)
  expect job.is_in_fire() and job.last_impact == :bare_anvil and job.faults == 0
  job.wait(10ms)
  expect job.can_strike() and job.clock == 45s and job.bar.shape == shape
  expect job.bar.heat.all(heat => heat == fire_heat)
}

test "faults, slides and turns don't change when or how the helper swings" {
  var calm = begun(), flustered = begun()
  for _ in 0..25 { flustered.make_move(:strike) }
  expect flustered.faults == 1
  for _ in 0..7s / tick {
    flustered.make_move(if flustered.at > 0 { Move.slide_right } else { Move.turn })
    calm.advance()
    flustered.advance()
    expect flustered.helper == calm.helper
  }

  expect calm.last_impact_time == 4500ms and calm.helper.stance is :resting
}

test "the job ends when its time is up" {
  var job = begun()
  job.wait(job.order.time_allowed - tick)
  expect not job.is_over()
  job.wait(1s)
  expect job.is_over() and job.time_left() == 0s
}

test "a piece that's handed in stays as it is" (move: Move) {
  var job = begun()
  job.make_move(:hand_in)
  handed_in = job
  job.make_move(move)
  job.wait(2s)
  expect job == handed_in
}

test "whatever the smith does, swings are shown, and blows alternate unless they're struck alone" (
  steps: List<(Move, u8)>,
) {
  var job = begun(), blows_in_gap = 1, shown = 0s
  for (move, ticks) in steps {
    (blows, is_alone) = (job.helper.blows.size, job.helper.is_smith_alone())
    if move is not :hand_in { job.make_move(move) }
    if not is_alone { blows_in_gap += job.helper.blows.size - blows }
    expect blows_in_gap <= 1

    for _ in 0..ticks {
      if job.is_over() { return }
      (swing, shape) = (job.helper.swing(), job.bar.shape)
      job.advance()
      if swing is not none { shown += tick }
      if swing is some(landed) and job.helper.swing() is none {
        expect shown == landed.pace.beat
        (blows_in_gap, shown) = (0, 0s)
      } else {
        expect job.bar.shape == shape
      }
    }
  }
}

test "a swing with any blows out of turn costs one fault, at the first" (steps: List<(Move, u8)>) {
  var job = begun(), spoiled_swings = 0, is_spoiled = false
  for (move, ticks) in steps {
    blows = job.helper.blows.size
    if move is not :hand_in { job.make_move(move) }
    is_unheard = move is :strike and not job.is_in_fire() and job.helper.blows.size == blows
    if is_unheard and job.helper.swing() is not none and not is_spoiled {
      (spoiled_swings, is_spoiled) = (spoiled_swings + 1, true)
    }

    expect job.faults == spoiled_swings

    for _ in 0..ticks {
      job.advance()
      if job.is_over() { return }
      if job.helper.swing() is none { is_spoiled = false }
    }
  }
}

// Makes each move at its time, in ms, and plays on to `until`. Returns when the sledge landed.
fn Job.play(edit self, moves: [(Int, Move)], until: Int) -> List<Int> {
  var landings = List<Int>()
  loop {
    for (ms, move) in moves {
      if ms == @clock.ms() { @make_move(move) }
    }

    if @clock.ms() >= until { return landings }
    was_swinging = @helper.swing() is not none
    @advance()
    if was_swinging and @helper.swing() is none { landings.push(@clock.ms()) }
  }
}

// It's 0.9 seconds in, and the helper's only swing has just landed.
fn alone() -> Job {
  var job = begun()
  _ = job.play([(200, :wave)], until: 900)
  job
}

test "a swing that's waved off lands as usual, faults and all, and no other follows" {
  var job = begun()
  expect job.play([(200, :wave), (500, :strike)], until: 10_000) == [900]
  expect job.last_impact == :sledge(:slow, 4) and job.faults == 1
  expect job.bar.shape.thickness[4..=6] == [18, 10, 19] and job.bar.shape.width[5] == 17
}

test "a swing that the helper began unprompted still has its turn after a wave" {
  var job = begun()
  expect job.play([(1900, :wave), (2500, :strike), (2700, :strike)], until: 9000) == [900, 2700]
  expect job.helper.blows == [0s, 2500ms, 2700ms] and job.faults == 0
}

test "if the helper is called back in the same swing, it's as if there had been no wave" {
  var job = begun(), unwaved = begun()
  expect job.play([(200, :wave), (400, :wave)], until: 10_000) == [900, 2700, 4500]
  unwaved.wait(10s)
  expect job == unwaved
}

test "otherwise the helper rests until the next blow, however short the wave was" {
  var job = begun()
  moves: List<(Int, Move)> = [(each(200, 1000), :wave), (1000, :wave), (3000, :strike)]
  expect job.play(moves, until: 4000) == [900, 3900]
}

test "the helper can be waved off and back while the bar is in the fire" {
  var job = begun()
  _ = job.play([(100, :reheat), (200, :wave)], until: 1000)
  expect job.is_in_fire() and job.helper.is_smith_alone()
  job.make_move(:wave)
  expect not job.helper.is_waved_off
}

test "after a blow alone, Space does nothing for half a second, even if the helper is back" {
  var job = alone()
  job.make_move(:strike)
  expect job.last_impact == :hand(2) and job.helper.swing() is none
  if each(false, true) { job.make_move(:wave) }
  while job.clock < 1400ms {
    before = job
    job.make_move(:strike)
    expect job == before and not job.can_strike()
    job.advance()
  }

  job.make_move(:strike)
  expect job.helper.blows == [0s, 900ms, 1400ms] and job.faults == 0
}

test "blows alone count the helper in" {
  var job = alone()
  _ = job.play([(2000, :strike), (2600, :strike), (2700, :wave), (3200, :strike)], until: 3200)
  expect job.helper.swing() == Swing { pace: :quick }
}

test "whatever the smith does, no swing starts between a wave and the next" (
  steps: List<(Move, u8)>,
) {
  var job = begun(), waves = 0
  for (move, ticks) in steps {
    if move is :wave { waves += 1 }
    for step in 0..=ticks {
      was_swinging = job.helper.swing() is not none
      if step > 0 { job.advance() } else if move is not :hand_in { job.make_move(move) }
      if waves % 2 == 1 { expect was_swinging or job.helper.swing() is none }
    }
  }
}

// The spots that differ between two shapes, and by how much.
fn changes(before: bar.Shape, after: bar.Shape) -> Set<(Face, Int, Int)> {
  var found = Set<(Face, Int, Int)>()
  for face in Face.all {
    for at in 0..section_count {
      change = after.heights(face)[at] - before.heights(face)[at]
      if change != 0 { found.add((face, at, change)) }
    }
  }

  found
}

// Generated moves seldom get far with the peen, so this smith starts alone, and tries it
// after every other move.
test "a job gets eight peen blows at most, and each moves what Space would to where it's aimed" (
  steps: [(Move, Aim, u8); 24],
) {
  var job = alone(), peened = 0
  for (move, aim, ticks) in steps {
    if move is not :hand_in | :peen(_) { job.make_move(move) }
    job.wait(tick * ticks)

    (before, at, face) = (job, job.at, job.face)
    var struck = copy job
    struck.make_move(:strike)
    units = before.bar.shape.heights(face)[at] - struck.bar.shape.heights(face)[at]
    (to_face, to) = match aim {
      :toward_tongs => (face, at - 1)
      :toward_tip => (face, at + 1)
      :sideways => (face.turned(), at)
    }

    job.make_move(:peen(aim))
    if before.helper.is_smith_alone() and peened < 8 and units > 0 and 0 <= to < section_count {
      peened += 1
      expect changes(before.bar.shape, job.bar.shape)
        == Set.of([(face, at, -units), (to_face, to, units)])
      expect job.helper == struck.helper and not job.can_strike() and job.faults == before.faults
    } else {
      expect job == before
    }

    expect job.peens_left == 8 - peened
  }
}
