// Draws the forge for a test, and reads frames back.
import extra/tui { Frame }
import ./advice { Notices }
import ./forge_screen
import ./job { Job }

pub fn drawn(job: Job, notices: Notices = Notices.new(), is_paused: Bool = false) -> Frame {
  var frame = Frame.new((80, 24))
  forge_screen.draw(edit frame, job, notices.advice(job, is_paused, is_skip_wanted: false))
  frame
}

pub fn words_in(frame: Frame, row: Int) -> List<Text> {
  frame.text().lines()[row].words().map(word => "{word}")
}
