// A hen comes out at the end of a step of time, so the steps' sizes decide which hens come. A
// market moves in ticks of one size, and is then the same at any frame rate.
import ./day { Day }

const tick_ms = 4

// `spare_ms` has gone by, and isn't yet a whole tick.
pub type Pace { spare_ms: Int }
  claim 0 <= @spare_ms < tick_ms

pub fn Pace.new() -> Pace { Pace { spare_ms: 0 } }

pub fn Pace.pass_time(edit self, edit day: Day, ms: Int) {
  require ms >= 0
  claim before Day.pass_time(_, step) { step == tick_ms }
  claim Day.pass_time.calls.size * tick_ms + @spare_ms == old @spare_ms + ms

  due_ms = @spare_ms + ms
  for _ in 0..due_ms / tick_ms { day.pass_time(tick_ms) }
  @spare_ms = due_ms % tick_ms
}
