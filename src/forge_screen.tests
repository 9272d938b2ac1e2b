import ./bar { Section, black_heat }
import ./frames { drawn, gauge_of, numbers_in, words_in }
import ./job { Move }
import ./order { Order }
import ./samples { moments_of }
import ./tempo { Pace, pace_of }

fn degrees_in_header(job: Job) -> Int {
  words_in(drawn(job), 0)[4].trim_suffix("°C").to_int() else panic("no heat in the header")
}

// Iron that's just above 600°C still moves, and was once shown as 600°C.
expect degrees_shown(black_heat + 1) == 610
expect degrees_shown(black_heat) == 600

test "the header gives the order, the fit, the spot's heat, the faults and the time left" {
  order = each(Order.all)
  for job in moments_of(order) {
    degrees = (job.bar.heat[job.at] + 9999) / 10_000 * 10
    seconds = (order.time_allowed.ms() - job.clock.ms() + 999) / 1000
    time = "{seconds / 60}:{seconds % 60 / 10}{seconds % 10}"
    fit = order.fit(job.bar.shape)
    expect words_in(drawn(job), 0).join(" ")
      == "{order.title} Fit {fit}% Heat {degrees}°C Faults {job.faults} Time {time}"
  }
}

test "the heat in the header tells what a blow will move" {
  for job in moments_of(each(Order.all)).filter(job => job.can_strike()) {
    var struck = copy job
    struck.make_move(:strike)
    degrees = degrees_in_header(job)
    units = if degrees > 900 { 2 } else if degrees > 600 { 1 } else { 0 }
    expect struck.last_impact == :hand(min(units, job.bar.shape.heights(job.face)[job.at] - 2))
  }
}

// Each text in this row that has such a style, and the column where it starts.
fn styled_in(frame: Frame, row: Int, is_wanted: fn(Style) -> Bool) -> List<(Int, Text)> {
  var column = 0, found = List<(Int, Text)>()
  for run in frame.runs()[row] {
    if is_wanted(run.style) { found.push((column, run.text.trim())) }
    column += run.text.char_count()
  }

  found
}

fn lit_in(frame: Frame, row: Int) -> List<(Int, Text)> {
  styled_in(frame, row, style => style.reverse)
}

fn column_of(frame: Frame, row: Int, glyph: Char) -> Int? {
  frame.text().lines()[row].char_list().find(glyph)
}

test "the gauges give both faces, and mark the spot that's under the hammers" {
  for job in moments_of(each(Order.all)) {
    frame = drawn(job)
    (struck, other) = if job.face is :flat {
      ("thickness", "width")
    } else {
      ("width", "thickness")
    }

    expect frame.text().lines()[2].starts_with(" Striking the {struck}")
    expect frame.text().lines()[above_row].starts_with(" Turn for the {other}")
    expect numbers_in(frame, anvil_row) == gauge_of(job, job.face)
    expect numbers_in(frame, above_row + 6) == gauge_of(job, job.face.turned())
    expect lit_in(frame, anvil_row).map(((column, text)) => (column, text.to_int()))
      == [(middle, some(gauge_of(job, job.face)[job.at]))]

    // The lower mark is the quieter one.
    expect lit_in(frame, above_row + 6).is_empty()
    expect styled_in(frame, above_row + 6, style => style.underline)
        .map(((column, text)) => (column, text.to_int()))
      == [(middle, some(gauge_of(job, job.face.turned())[job.at]))]
  }
}

test "the forge always shows how many peen blows are left" {
  for job in moments_of(each(Order.all)) {
    expect words_in(drawn(job), beat_row)[..4] == ["Peen", "blows", "{job.peens_left}", "YOU"]
  }
}

test "each section glows with its own heat" {
  for job in moments_of(each(Order.all)) {
    for face in Face.all {
      expect picture_of(job, face).colors[..] == job.bar.heat.map(heat => palette.glow(heat))[..]
    }
  }
}

test "YOU is lit just when a blow would be heard, and then it's no fault" {
  for job in moments_of(each(Order.all)) {
    var struck = copy job
    struck.make_move(:strike)
    is_lit = lit_in(drawn(job), beat_row).any(((_, text)) => text == "YOU")
    expect is_lit == (struck.helper.blows.size > job.helper.blows.size)
    expect (struck.faults > job.faults)
      == (not is_lit
        and not job.is_in_fire()
        and not job.is_swing_faulted
        and job.clock >= job.hammer_up_time)
  }
}

// Lets time pass until the sledge lands or the smith's beat is over, and returns how long that is.
fn Job.finish_beat(edit self) -> Duration {
  (start, was_swinging) = (@clock, @helper.swing() is not none)
  while not @is_over()
      and if was_swinging { @helper.swing() is not none } else { @helper.stance is :waiting(_) } {
    @advance()
  }

  @clock - start
}

test "the ball has as far to go as the beat has" {
  for job in moments_of(each(Order.all)).filter(job => job.time_left() > 1s) {
    frame = drawn(job)
    (some(you), some(ball), some(sledge)) = (
      column_of(frame, beat_row, '┣'),
      column_of(frame, beat_row, '●'),
      column_of(frame, beat_row, '┫'),
    ) else panic("the track is broken")

    var later = copy job
    beat = (job.helper.swing()?.pace else job.helper.pace()).beat
    cells_to_go = ((sledge - you - 1) * later.finish_beat().ms()).ceil_div(beat.ms())
    distance = if job.helper.swing() is none { ball - you } else { sledge - ball }
    expect distance == max(cells_to_go, 1)
  }
}

test "the sledge is shown with the weight that it lands with, and falls on the marked spot" {
  for job in moments_of(each(Order.all)).filter(job => job.time_left() > 1s) {
    frame = drawn(job)
    banners = lit_in(frame, beat_row).map(((_, text)) => text).filter(text => text != "YOU")
    swing = job.helper.swing() else {
      expect banners.is_empty()
      continue
    }

    var later = copy job
    time_left = later.finish_beat()
    expect banners == ["SLEDGE: {swing.pace.weight}"]
    if job.is_in_fire() { continue }

    expect later.last_impact is some(:sledge(pace, _)) and pace == swing.pace
    head_row =
      frame.text().lines().find_where(line => line.contains("▟██▙")) else panic("no sledge")
    expect frame.text().lines()[head_row].contains(swing.pace.weight)
    if time_left <= 150ms { expect column_of(frame, head_row, '▟') == middle }
  }
}

// The pace that a blow would set at this moment or, in the fire, as the bar comes out.
fn pace_of_next_blow(job: Job) -> Pace { pace_of(job.helper.blows + [job.clock + job.fire_left]) }

test "the row picks out a working helper's pace or else the next blow's, and shows a wave" {
  for job in moments_of(each(Order.all)) {
    runs =
      drawn(job).runs()[beat_row + 1].filter(run => run.style != faint and not run.text.is_blank())
    is_working = job.helper.stance is not :resting and not job.is_in_fire()
    pace = if is_working { job.helper.pace() } else { pace_of_next_blow(job) }
    banner: List<Text> = if job.helper.is_waved_off { [" WAVED OFF "] } else { [] }
    expect runs.map(run => run.text) == ["{pace.name}, {pace.weight}"] + banner
  }
}

test "the sledge lies on the floor just while the smith is alone, once it has left the bar" {
  for job in moments_of(each(Order.all)).filter(job => not job.is_in_fire()) {
    is_on_bar = job.last_impact is some(:sledge(_, _)) and job.clock - job.last_impact_time < 120ms
    is_down = drawn(job).text().lines()[anvil_row + 1].contains("▟██▙")
    expect is_down == (job.helper.is_smith_alone() and not is_on_bar)
  }
}

test "the advice calls the iron black just where it won't move" {
  for job in moments_of(each(Order.all)) {
    text = words_in(drawn(job), advice_row).join(" ")
    is_black = job.bar.heat[job.at] <= black_heat
    is_quiet = job.has_begun() and not job.is_in_fire() and job.clock - job.last_impact_time >= 1s
    if is_quiet or text.contains("black") { expect text.contains("black") == is_black }
  }
}

fn move_to(edit job: Job, at: Section, face: Face) {
  if job.face != face { job.make_move(:turn) }
  while job.at != at {
    job.make_move(if job.at < at { Move.slide_left } else { Move.slide_right })
  }
}

// Spends most of a job on beating down every spot but the tip's thickness.
fn heaped_at_the_tip() -> Job {
  var job = Job.new(:hook)
  spots = List.filled_by(19, n => (n / 2, if n % 2 == 0 { Face.edge } else { Face.flat }))
  while job.time_left() > 10s {
    (at, face) =
      spots.max_by(((at, face)) => job.bar.shape.heights(face)[at] + at) else panic("no spots")
    move_to(edit job, at, face)
    if job.bar.heat[at] < 900 * degree { job.make_move(:reheat) }
    if job.can_strike() { job.make_move(:strike) }
    job.advance()
  }

  job
}

test "a heap that's too tall to draw is still counted, and no blow on it covers the header" {
  var job = heaped_at_the_tip()
  expect job.bar.shape.thickness[9] > 8 * bar_rows
  move_to(edit job, 9, :flat)
  while not job.is_over() {
    if job.can_strike() { job.make_move(:strike) }
    screen = drawn(job).text()
    rows = screen.lines()
    expect rows[0].words().count() == 9 and rows[0].contains("°C")
    expect rows[anvil_row].trim().ends_with("{job.bar.shape.thickness[9] - 35}")
    _ = expect_whole_bar(job)
    job.advance()
  }
}

fn cells_of(frame: Frame) -> List<List<(Char, Style)>> {
  frame.runs()
    .map(runs => runs.flat_map(run => run.text.char_list().map(glyph => (glyph, run.style))))
}

// Compares each cell that has metal with the picture by itself, and returns the glyphs that have
// been drawn over such cells. Labels, and the solid part of a hammer's head, hide what's behind
// them.
fn expect_whole_bar(job: Job) -> Set<Char> {
  var alone = Frame.new((80, 24)), over = Set<Char>()
  picture_of(job, job.face).draw_from_side(edit alone, middle - 4 * job.at, bar_floor, bar_rows)
  metals = job.bar.heat.map(heat => palette.glow(heat)) + [palette.surplus]
  shown = cells_of(drawn(job))
  for row, cells in cells_of(alone) {
    for column, (bare_glyph, bare) in cells {
      (glyph, style) = shown[row][column]
      if not metals.has(bare.color) or (glyph, style) == (bare_glyph, bare) { continue }
      if glyph is '█' | 'a'..='z' { continue }

      over.add(glyph)
      if glyph == bare_glyph {
        expect style.color == bare.color and style.background != palette.dark
      } else {
        expect metals.has(style.background)
        expect style.background == bare.color or style.background == bare.background

        // Nor does a handle or a spark make the metal look taller.
        expect metals.has(bare.background) or glyph is '▟' | '▙'
      }
    }
  }

  over
}

test "a hammer that's down in a hollow has its handle over the metal, with no slot or hole" {
  var job = Job.new(:chisel)
  for (move, until) in [(Move.strike, 200ms), (Move.wave, 1s), (Move.peen(:toward_tip), 1060ms)] {
    job.make_move(move)
    while job.clock < until { job.advance() }
  }

  expect job.bar.shape.thickness[3..=5] == [16, 18, 8]
  expect expect_whole_bar(job).has_all(Set.of(['━', '*']))

  // The last two cells before the head slope down into the hollow.
  cells = cells_of(drawn(job))[bar_floor - 1]
  expect cells[middle - 8..middle + 3].map(cell => cell.0) == "█━━━━━━▇▃██".char_list()
  for (_, style) in cells[middle - 8..middle - 1] {
    expect style.background == palette.glow(bar.fire_heat)
  }
}

test "no handle or spark leaves black where the metal is" {
  var over = Set<Char>()
  for job in moments_of(each(Order.all)) { over.add_all(expect_whole_bar(job)) }
  expect over.has_all(Set.of("━▀*·".char_list()))
}
