// Everything that moves only for show. It follows the day, and never changes it.
import ../rules/day { Day, Outcome }
import ./brush { mix }

const stride = 46.0
const most_followers = 9
pub const payout_seconds = 1.2

pub data Payout { eggs: Int, time: F64 }

pub data Motion {
  // For someone who asks for less motion, the road stays put and the banner doesn't move.
  is_calm: Bool = false,
  seconds: F64 = 0.0,
  // How far the hero has run, and how far the letters typed so far will take them.
  travel: F64 = 0.0,
  travel_goal: F64 = 0.0,
  // The share of the heroic word that's been said, and of the chicken's word that's still to say.
  progress: F64 = 0.0,
  gap: F64 = 1.0,
  // How far each hen that's been caught is from the hero.
  followers: List<F64> = [],
  payouts: List<Payout> = [],
  // These jump to 1 and die away. The banner shakes at a stumble, and drops in for each word.
  shake: F64 = 0.0,
  drop: F64 = 0.0,
  // Whether the latest stumble cost any daylight.
  was_stumble_charged: Bool = false,
  seconds_since_day: F64 = 0.0,
}

// The hero faces the foe on the right, and turns away for a chicken.
pub fn facing(day: Day) -> F64 {
  if day.errands.depth() == 0 { 1.0 } else { -1.0 }
}

pub fn Motion.is_running(self) -> Bool { (@travel_goal - @travel).abs() > 6.0 }

// Eases from 0 to 1, between these two numbers of seconds after the end of the day.
pub fn Motion.dusk(self, from: F64, to: F64) -> F64 {
  share = ((@seconds_since_day - from) / (to - from)).clamp(0.0, 1.0)
  share * share * (3.0 - 2.0 * share)
}

pub fn Motion.show_letter(edit self, outcome: Outcome, day: Day) {
  match outcome {
    :ignored | :won => {}
    :stumbled => {
      @shake = 1.0
      @was_stumble_charged = day.has_begun
    }
    :advanced => @travel_goal += stride * facing(day)
    :caught(eggs) => {
      @payouts.push(Payout { eggs, time: @seconds })
      if @followers.size < most_followers { @followers.push(-50.0) }
      @show_new_word()
    }
  }
}

pub fn Motion.show_new_word(edit self) {
  @drop = 1.0
  @gap = 1.3
}

pub fn Motion.advance(edit self, seconds: F64, day: Day) {
  @seconds += seconds
  if day.is_over() { @seconds_since_day += seconds }
  @travel = approach(@travel, @travel_goal, 5.0, seconds)
  @shake = approach(@shake, 0.0, 9.0, seconds)
  @drop = approach(@drop, 0.0, 12.0, seconds)
  now = @seconds
  @payouts.retain(payout => now - payout.time < payout_seconds)
  if day.errands.stack.first() is some(heroic) {
    @progress = approach(@progress, F64(heroic.typed) / F64(heroic.word.size), 4.0, seconds)
  }

  if day.errands.active() is some(active) {
    @gap = approach(@gap, F64(active.letters_left()) / F64(active.word.size), 8.0, seconds)
  }

  for place in 0..@followers.size {
    goal = -facing(day) * (62.0 + 36.0 * F64(place))
    @followers[place] = approach(@followers[place], goal, 5.0 - 0.3 * F64(place), seconds)
  }
}

// Eases toward a goal, by the same amount in a second whatever the frame rate.
fn approach(value: F64, goal: F64, rate: F64, seconds: F64) -> F64 {
  mix(goal, value, (-rate * seconds).exp())
}
