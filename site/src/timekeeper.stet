// How a day is given its time. A quest goes by its frames, and a market by the clock and the date.
import time { Date }
import ./rules/day { Day }
import ./rules/pace { Pace }

// A frame that comes later than this counts as no longer, so a hiccup doesn't eat the daylight.
pub const longest_frame_ms = 250

pub type Timekeeper = quest | market(MarketTry)

// The try started on this local date, and its day has been given its time up to `timed_until`.
pub type MarketTry { started_on: Date, timed_until: MonotonicTime, pace: Pace }

// For a day that starts now.
pub fn Timekeeper.new(day: Day, today: Date) -> Timekeeper {
  claim result.started_on() == (if day.market is none { none } else { some(today) })

  if day.market is none { return :quest }
  :market(MarketTry { started_on: today, timed_until: Clock.monotonic(), pace: Pace() })
}

// This is none on a quest, where the date doesn't matter.
pub fn Timekeeper.started_on(self) -> Date? {
  if self is :market(market_try) { some(market_try.started_on) } else { none }
}

pub fn Timekeeper.pass_frame(edit self, edit day: Day, frame_ms: Int) {
  if day.market is none { pass_quest_time(edit day, frame_ms) } else { @catch_up(edit day) }
}

fn pass_quest_time(edit day: Day, ms: Int) {
  proved require day.market is none

  day.pass_time(ms)
}

// A market catches up with the clock at each key as well as each frame. Otherwise a key would count
// from the frame before it, and the hens would depend on when the frames came.
pub fn Timekeeper.catch_up(edit self, edit day: Day) {
  if edit self is :market(market_try) {
    elapsed_ms = market_try.read_clock()
    market_try.pace.pass_time(edit day, min(elapsed_ms, longest_frame_ms))
  }
}

// The clock runs on through a pause, but the day isn't charged for that.
pub fn Timekeeper.skip_pause(edit self) {
  if edit self is :market(market_try) { _ = market_try.read_clock() }
}

// The milliseconds since the last reading. What's rounded off here is left for the next.
fn MarketTry.read_clock(edit self) -> Int {
  elapsed_ms = (Clock.monotonic() - @timed_until + 500us).ms()
  @timed_until += Duration.from_ms(elapsed_ms)
  elapsed_ms
}
