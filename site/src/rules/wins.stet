// What's kept of the markets that have been won, and the results and the streak that come of it.
import json { Json }
import time { Date }
import ./day { Day }
import ./orders { rosettes }

pub type Rosettes = Int where 0 <= it <= 3

pub data Win { date: Date, rosettes: Rosettes, eggs: Int }
Win is Json

// A try counts only if its date was the local date when it was started.
pub fn is_practice(day: Day, started_on: Date) -> Bool {
  day.market is some(market) and market.date != started_on
}

// What a try leaves to be saved.
pub fn win_of(day: Day, started_on: Date) -> Win? {
  claim (result is not none)
    == (day.errands.stack.is_empty() and day.market is some(market) and market.date == started_on)
  claim if result is some(win) {
    win.date == started_on and win.rosettes == rosettes(day).size and win.eggs == day.eggs
  }

  if day.market is none or is_practice(day, started_on) or not day.is_won() { return none }
  Win { date: started_on, rosettes: rosettes(day).size, eggs: day.eggs }
}

// Each win is saved under a key of its own, so no tab can write a worse one over it.
pub fn Win.key(self) -> Text { "{@date} {@rosettes} {@eggs}" }

pub fn Win.beats(self, other: Win) -> Bool {
  claim result
    == (@rosettes > other.rosettes or (@rosettes == other.rosettes and @eggs > other.eggs))

  (@rosettes, @eggs) > (other.rosettes, other.eggs)
}

// A date's result.
pub fn best_on(wins: [Win], date: Date) -> Win? {
  claim match result {
    some(best) => best.date == date
      and wins.has(best)
      and every win in wins { win.date != date or not win.beats(best) }
    none => every win in wins { win.date != date }
  }

  var best: Win? = none
  for win in wins {
    if win.date == date and (best is not some(held) or win.beats(held)) { best = win }
  }

  best
}

pub proof fn more_wins_never_worsen_a_result(before: [Win], after: [Win], date: Date) {
  require every win in before { after.has(win) }
  claim if best_on(before, date) is some(was) {
    best_on(after, date) is some(now) and not was.beats(now)
  }
}

spec fn has_rosette(wins: [Win], day_number: Int) -> Bool {
  any win in wins { win.date.day_number() == day_number and win.rosettes > 0 }
}

// The consecutive dates with a rosette that end today, or yesterday if today has none yet.
pub fn streak(wins: [Win], today: Date) -> Int {
  spec end = today.day_number() - (if has_rosette(wins, today.day_number()) { 0 } else { 1 })
  claim result >= 0 and not has_rosette(wins, end - result)
  claim every day_number in end - result + 1..=end { has_rosette(wins, day_number) }

  var days = Set<Int>()
  for at, win in wins {
    invariant every day_number: Int { days.has(day_number) == has_rosette(wins[..at], day_number) }

    if win.rosettes > 0 { days.add(win.date.day_number()) }
  }

  last = Int(today.day_number()) - (if days.has(today.day_number()) { 0 } else { 1 })
  var length = 0
  while days.has(last - length) {
    // Every date that has been counted has a rosette.
    invariant length >= 0 and every day_number in last - length + 1..=last { days.has(day_number) }

    length += 1
  }

  length
}
