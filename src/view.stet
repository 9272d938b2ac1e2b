// Which screen is shown, and what each key does.
import extra/term_ui as ui
import extra/tui { Frame, Key }
import ./app { App }
import ./forge_screen
import ./job { Move }
import ./order_screen
import ./palette
import ./score_screen

// Every screen is drawn at this size, in the middle of the terminal.
const stage_columns = 80
const stage_rows = 24

pub const frame_time = 20ms

table move_for(key: Key) -> Move? {
  :left or :char('h')                      => :slide_left
  :right or :char('l')                     => :slide_right
  :up or :down or :char('k') or :char('j') => :turn
  :char(' ')                               => :strike
  :char('a')                               => :peen(:toward_tongs)
  :char('d')                               => :peen(:toward_tip)
  :char('s')                               => :peen(:sideways)
  :char('f')                               => :reheat
  :char('w')                               => :wave
  :enter                                   => :hand_in
  else                                     => none
}

// Each of these has to fit in 79 columns.
fn key_help(app: App) -> Text {
  fire = if app.job.is_in_fire() { "Tab skip" } else { "F reheat" }
  match app.screen() {
    :orders => "↑↓ choose  Enter take the order  Q quit"
    :forge if app.can_go_back() =>
      "←→ slide  ↑↓ turn  Space strike  F reheat  W wave  Esc back  P pause  Q quit"
    :forge if app.job.helper.is_smith_alone() =>
      "←→↑↓ move  Space strike  A S D peen  {fire}  W recall  Enter hand in  P pause"
    :forge if app.job.helper.is_waved_off =>
      "←→ slide  ↑↓ turn  Space strike  {fire}  W recall  Enter hand in  P pause"
    :forge => "←→ slide  ↑↓ turn  Space strike  {fire}  W wave off  Enter hand in  P pause"
    :score if app.has_time_just_run_out() => "R forge it again  N next order"
    :score => "R forge it again  N next order  Q quit"
  }
}

// `is_frozen` says that the terminal has yet to take an earlier frame.
pub fn show(edit app: App, is_frozen: Bool = false) {
  ui.with_size((columns, rows) => {
    has_room = columns >= stage_columns and rows >= stage_rows
    is_seen = has_room and not is_frozen
    ui.intercept_keys(event => {
      claim App.make_move.calls.size <= 1

      :key(pressed, :plain) = event else return false
      key = without_case(pressed)
      if has_room { press(edit app, key, is_seen) } else if key is :char('q') { ui.quit() }
      true
    })

    if ui.every("frame", frame_time) { keep_time(edit app, is_seen) }

    if has_room {
      ui.canvas((edit frame) => draw(edit frame, app))
    } else {
      ui.text("Enlarge the terminal to {stage_columns} by {stage_rows}, or press Q to quit.")
    }
  })
}

fn keep_time(edit app: App, is_seen: Bool) {
  // The game stands still while it can't be seen.
  claim if is_seen { App.catch_up returned _ } else { app.job == old app.job }

  if is_seen {
    app.catch_up(ui.elapsed())
    app.skip_fire_if_due()
  } else {
    app.stand_still_until(ui.elapsed())
  }
}

fn without_case(key: Key) -> Key {
  if key is :char(char) { :char(char.lower_ascii()) } else { key }
}

fn press(edit app: App, key: Key, is_seen: Bool) {
  // A key makes no move but its own, and makes that only once.
  claim App.make_move.calls.size <= 1
  claim before App.make_move(_, move) { move_for(key) == move }

  // It's judged as of when it was pressed, and not as of the last frame, unless time stands still.
  claim before App.make_move(_, _) {
    if is_seen { App.catch_up returned _ }
  }

  claim if not is_seen { App.catch_up never called }

  // No key quits from the score in the second after time runs out.
  claim if app.screen() is :score and app.has_time_just_run_out() { ui.quit never called }

  keep_time(edit app, is_seen)
  match (app.screen(), key) {
    // A Q that was meant to pause may come just too late.
    (:score, :char('q')) if app.has_time_just_run_out() => {}

    // Q is easy to hit by mistake, so it takes a second one to give up a job.
    (_, :char('q')) => if app.is_clock_running() { app.toggle_pause() } else { ui.quit() }

    (:orders, :up | :char('k')) => app.choose(-1)
    (:orders, :down | :char('j')) => app.choose(1)
    (:orders, :enter) => app.start()
    (:orders, _) => {}

    (:forge, :char('p')) => app.toggle_pause()
    (:forge, :escape) => if app.can_go_back() { app.choose(0) }
    (:forge, :tab) => app.ask_to_skip_fire()
    (:forge, _) => if move_for(key) is some(move) { app.make_move(move) }

    // The forge's keys do nothing here, since time may run out in the middle of a flurry.
    (:score, :char('r')) => app.start()
    (:score, :char('n')) => app.choose(1)
    (:score, _) => {}
  }
}

fn draw(edit frame: Frame, app: App) {
  claim if app.screen() is :forge { forge_screen.draw(job: app.job, advice: app.advice()) called }
  claim if app.screen() is :score { score_screen.draw(job: app.job) called }

  var stage = Frame.new((stage_columns, stage_rows))
  darken(edit stage)
  match app.screen() {
    :orders => order_screen.draw(edit stage, app)
    :forge => forge_screen.draw(edit stage, app.job, app.advice())
    :score => score_screen.draw(edit stage, app.job)
  }

  stage.put(1, stage_rows - 1, key_help(app), palette.faint)

  darken(edit frame)
  frame.put_frame(
    max(frame.columns - stage_columns, 0) / 2,
    max(frame.rows - stage_rows, 0) / 2,
    stage,
  )
}

fn darken(edit frame: Frame) {
  blank = " ".repeat(frame.columns)
  for row in 0..frame.rows { frame.put(0, row, blank, palette.plain) }
}
