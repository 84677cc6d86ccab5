import random
import time { Date }
import ./market { Market }

type Gap = Int where 0 <= it <= 900
type Frame = Int where 1 <= it <= 250

// Lets each gap go by in frames of up to `longest_frame`, and then chases or types the next letter.
fn play_in_frames(date: Date, gaps: [Gap], longest_frame: Frame) -> Day {
  var day = Day.at_market(Market { date }), pace = Pace(), rng = random.new(longest_frame)
  for gap in gaps {
    var left_ms: Int = gap
    while left_ms > 0 {
      frame_ms = min(left_ms, 1 + rng.below(longest_frame))
      pace.pass_time(edit day, frame_ms)
      left_ms -= frame_ms
    }

    if not day.chase() and day.errands.active() is some(active) {
      _ = day.type_letter(active.next_letter())
    }
  }

  day
}

fn expect_same(a: Day, b: Day) {
  expect (a.yard.chickens, a.deeds, a.ms_left) == (b.yard.chickens, b.deeds, b.ms_left)
}

test "the same keys at the same moments make the same day, whatever the frames" (
  date: Date,
  gaps: List<Gap>,
  longest_frame: Frame,
) {
  expect_same(play_in_frames(date, gaps, longest_frame), play_in_frames(date, gaps, 1))
}

test "a whole day is the same on a fast screen and a slow one" {
  date = Date { year: 2027, month: 1, day: 9 }
  gaps: List<Gap> = List.filled(400, 251)
  fast = play_in_frames(date, gaps, 7)
  expect fast.is_over() and fast.chased_words().size > 16
  expect_same(fast, play_in_frames(date, gaps, 250))
}
