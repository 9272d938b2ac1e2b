// Plays the game by its keys, with no terminal, for the tests in this folder and in view.tests.
import extra/term_ui as ui
import extra/tui { Frame }
import /src/app { App }
import /src/view { frame_time }

pub const left = "\x1b[D"
pub const right = "\x1b[C"
pub const up = "\x1b[A"
pub const down = "\x1b[B"
pub const escape = "\x1b"

// Every key brings the game up to date, even between two frames. This one does nothing else.
pub const idle_key = "x"

pub const pause_message = "Paused. Press P to go on, or Q to quit."
pub const skip_message = "Skipping as soon as the sledge has landed."

pub const alone_message =
  "You're working alone. Peen with A toward the tongs, D the tip, or S sideways."

pub const warning_message = "Out of turn! You struck before the sledge had landed."
pub const opening_message = "Slide a + under the hammers. The clock starts at your first blow."

pub const working_alone_reason =
  "The peen is for working alone. Once you've struck, W waves the helper off."

pub data Game { app: App, session: ui.Session, is_frozen: Bool = false }

pub fn Game.new(size: (Int, Int) = (80, 24)) -> Game {
  Game { app: App.new(), session: ui.Session.new(size) }
}

pub fn at_the_anvil() -> Game {
  var game = Game.new()
  _ = game.screen()
  _ = game.press("\r")
  game
}

// The helper's first swing is up, and is the last.
pub fn waved_off() -> Game {
  var game = at_the_anvil()
  _ = game.play([(0s, " "), (200ms, "w")])
  game
}

pub fn Game.frame(edit self) -> Frame {
  @session.render((edit provider) => with ui.View = edit provider {
    view.show(edit @app, @is_frozen)
  })
}

pub fn Game.screen(edit self) -> Text { @frame().text() }

// The methods from here on return the screen as it is afterward.

pub fn Game.press(edit self, keys: Str) -> Text {
  @session.send_keys(keys)
  @screen()
}

// Lets real time go by, whether or not the job's clock is running. There's a frame every 100 ms,
// and what's left over may end between two frames.
pub fn Game.wait(edit self, time: Duration) -> Text {
  frames = time / 100ms
  for _ in 0..frames {
    @session.advance(100ms)
    _ = @screen()
  }

  rest = time - 100ms * frames
  @session.advance(rest)
  if rest > 0s { @press(idle_key) } else { @screen() }
}

// Waits until the job's clock reads `time`.
pub fn Game.wait_until(edit self, time: Duration) -> Text {
  while @app.job.clock < time { _ = @wait(min(time - @app.job.clock, frame_time)) }
  expect @app.job.clock == time
  @screen()
}

// Presses each set of keys at its time on the job's clock.
pub fn Game.play(edit self, presses: [(Duration, Str)]) -> Text {
  for (time, keys) in presses {
    _ = @wait_until(time)
    _ = @press(keys)
  }

  @screen()
}

// Presses a key at this time, which has to leave the job as it is.
pub fn Game.press_in_vain(edit self, time: Duration, key: Str) -> Text {
  _ = @wait_until(time)
  before = @app.job
  screen = @press(key)
  expect @app.job == before
  screen
}

pub fn Game.play_step(edit self, step: Step) -> Text {
  if step is :wait { @wait(400ms) } else { @press(keys_for(step)) }
}

// What a player does next, in a generated test.
pub type Step =
  | slide_left
  | slide_right
  | turn
  | strike
  | peen
  | reheat
  | skip
  | wave
  | enter
  | back
  | pause
  | again
  | next
  | wait

pub table keys_for(step: Step) -> Str {
  :slide_left  => "h"
  :slide_right => "l"
  :turn        => "j"
  :strike      => " "
  :peen        => "d"
  :reheat      => "f"
  :skip        => "\t"
  :wave        => "w"
  :enter       => "\r"
  :back        => "\x1b"
  :pause       => "p"
  :again       => "r"
  :next        => "n"
  :wait        => ""
}

// Real milliseconds between two keys. More than 100 is a stall.
pub type Gap = Int where 0 <= it <= 400

// Returns the words on the line that has this text.
pub fn line_with(screen: Str, text: Str) -> Text {
  line = screen.lines().first_where(line => line.contains(text)) else panic("no {text} in {screen}")
  line[line.find_bytes(text) else 0..].words().list().join(" ")
}

pub fn advice_in(screen: Str) -> Text { "{screen.lines()[22].trim()}" }
pub fn keys_in(screen: Str) -> Text { "{screen.lines()[23].trim()}" }
