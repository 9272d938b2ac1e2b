// What the pace of the smith's blows tells the helper.
import ./bar { Force }

pub const hand_force: Force = 2

// The smith and the helper strike on alternate beats, so each strikes once in two.
pub table Pace | beat: Duration | force: Force | weight: Str {
  slow         | 900ms          | 4            | "light"
  steady       | 600ms          | 7            | "firm"
  quick        | 400ms          | 10           | "heavy"
}

// Takes the times of the smith's blows, oldest first, and returns the pace that's nearest to that
// of the last three. They span four beats.
pub fn pace_of(blows: [Duration]) -> Pace {
  // Blows that come every second or sooner are quick, and up to every 1.5 seconds they're steady.
  spec count = blows.size
  claim (result is :quick) == (count >= 3 and blows[count - 1] - blows[count - 3] <= 1s * 2)
  claim (result is :slow) == (count < 3 or blows[count - 1] - blows[count - 3] > 1500ms * 2)

  if blows.size < 3 { return :slow }
  span = blows[blows.size - 1] - blows[blows.size - 3]
  if span <= 2s { :quick } else if span <= 3s { :steady } else { :slow }
}

pub proof fn only_the_last_three_blows_count(a: [Duration], b: [Duration]) {
  require a.size >= 3, b.size >= 3, a[a.size - 3..] == b[b.size - 3..]

  claim pace_of(a) == pace_of(b)
}

pub proof fn a_blow_before_a_pause_is_forgotten(early: Duration, second: Duration, last: Duration) {
  require last - early > 3s

  claim pace_of([early, second, last]) == pace_of([second, last])
}

pub proof fn quicker_blows_never_ease_the_helper(brisk: [Duration; 3], lazy: [Duration; 3]) {
  require brisk[2] - brisk[0] <= lazy[2] - lazy[0]

  claim pace_of(brisk).beat <= pace_of(lazy).beat and pace_of(brisk).force >= pace_of(lazy).force
}

claim every pace: Pace { hand_force < pace.force and pace.beat >= 400ms }
