// A typist who presses a key every 250 ms, and goes only by what the page shows and by memory.
import ./day { Day }
import ./market { Market, markets_between }
import ./orders { filled_orders, rosettes }
import ./pace { Pace }
import ./villagers { owner_of }

pub const ms_a_key = 250

// A ribboned hen is always worth a chase, if there's time. Others are chased up to `nerve` deep, or
// as deep as the first order needs, unless a ribboned one is waiting for a later letter.
fn wants_to_chase(day: Day, nerve: Int) -> Bool {
  hen = day.chicken_in_reach() else return false
  orders = day.market?.orders() else panic("it's not Market Day")
  filled = filled_orders(day)
  needed_ms = ms_a_key * (day.errands.letters_left() + hen.word.size + 2)
  if filled.size == 3 or day.ms_left <= needed_ms { return false }
  if not filled.has(:ribboned_hens) {
    if owner_of(hen.word) == orders.villager { return true }
    is_ribbon_ahead = day.yard.chickens.any(other => {
      owner_of(other.word) == orders.villager and day.errands.chances().has(other.initial())
    })

    if is_ribbon_ahead { return false }
  }

  day.errands.depth()
    < (if filled.has(:deep_catch) { nerve } else { max(nerve, orders.multiplier - 1) })
}

// Returns the day as it ended, and the keys that were pressed, with a space for each chase.
pub fn play_market(market: Market, nerve: Int) -> (Day, Text) {
  var day = Day.at_market(market), pace = Pace(), keys = ""
  loop {
    pace.pass_time(edit day, ms_a_key)
    if day.is_over() { return (day, keys) }
    if wants_to_chase(day, nerve) {
      expect day.chase()
      keys.push(' ')
    } else {
      letter = day.errands.stack[day.errands.depth()].next_letter()
      _ = day.type_letter(letter)
      keys.push(letter)
    }
  }
}

test "a typist at 250 ms a key earns all three rosettes on every date of 2027" {
  set_time_limit(2m)
  year = markets_between("2027-01-01", "2027-12-31")
  for nerve in [4, 6] {
    too_hard = year.filter(market => rosettes(play_market(market, nerve).0).size < 3)
    expect too_hard == []
  }
}
