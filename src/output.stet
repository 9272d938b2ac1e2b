// Tells whether the terminal is keeping up with what's drawn. One that has stopped taking output,
// as after Scroll Lock, doesn't stop the view's timers.
import screen_io { ScreenIo }

pub shared port Output = Backlog { begin_frame, end_frame, is_behind }

// How many frames are waiting for the terminal to take them.
pub type Backlog { frames: Size = 0 }

pub fn Backlog.new() -> Backlog { Backlog {} }

fn Backlog.begin_frame(edit self) { @frames += 1 }
fn Backlog.end_frame(edit self) { @frames -= 1 }
pub fn Backlog.is_behind(self) -> Bool { @frames > 0 }

// Wraps the screen, to keep that count.
pub data WatchedScreen {}

pub WatchedScreen is ScreenIo {
  forward size, palette, is_full_screen, hold, release, write, read, wait_for_resize, suspend

  fn draw(self, text: Str) -> ScreenIo.draw {
    Output.begin_frame()
    outcome = ScreenIo.draw(text)
    Output.end_frame()
    outcome
  }
}
