import ./frames { drawn, words_in }
import ./samples { moments_of }
import ./smith { fitted_by_hand }

const fitted = fitted_by_hand()

fn line_of_advice(job: Job, notices: Notices, is_paused: Bool = false) -> Text {
  words_in(drawn(job, notices, is_paused), 22).join(" ")
}

test "the warning doesn't hide that the piece fits" {
  var job = copy fitted, notices = Notices.new()
  for _ in 0..10 { job.advance() }
  notices.see_move(job, :strike)
  job.make_move(:strike)
  expect job.helper.swing() is not none
  expect line_of_advice(job, notices)
    == "Out of turn! It fits! Press Enter before another blow spoils it."
}

test "why the peen did nothing gives way to just the warning, the fit, a pause and the fire" {
  refusal = each(Refusal.all)
  without = Notices { warning_left: each(0s, 1s) }
  notices = Notices { ..without, reason: Reason { refusal, time_left: 1s } }
  for job in moments_of(:chisel).filter(job => job.clock < 60s) + [fitted] {
    expect line_of_advice(job, notices, is_paused: true).starts_with("Paused")

    usual = line_of_advice(job, without)
    is_hidden = usual.contains("Out of turn!") or usual.contains("It fits!") or job.is_in_fire()
    expect line_of_advice(job, notices) == if is_hidden { usual } else { explanation(refusal) }
  }
}

// A move, and how many ticks go by after it. The longest wait just outlasts a warning.
type Ticks = Int where 0 <= it <= 101
type Steps = List<(Move, Ticks)> where it.size <= 12

// The job's time can't run out during the steps.
expect fitted.time_left() > 13s

test "the warning lasts a second whatever follows, and only a pause hides it or the fit" (
  steps: Steps,
) {
  var job = each(fitted, Job.new(:chisel)), notices = Notices.new(), warned_until = 0s
  for (move, ticks) in steps {
    blows = job.helper.blows.size
    if move is not :hand_in {
      notices.see_move(job, move)
      job.make_move(move)
    }

    is_unheard = move is :strike and not job.is_in_fire() and job.helper.blows.size == blows
    if is_unheard and job.helper.swing() is not none { warned_until = job.clock + 1s }

    for wait in [0, ticks] {
      for _ in 0..wait {
        job.advance()
        notices.advance()
      }

      for is_paused in [false, true] {
        screen = drawn(job, notices, is_paused).text()
        fits = job.order.fit(job.bar.shape) == 100 and not job.is_in_fire()
        expect screen.contains("Out of turn!") == (job.clock < warned_until and not is_paused)
        expect screen.contains("It fits!") == (fits and not is_paused)
        expect screen.contains("Paused") == is_paused
      }
    }
  }
}
