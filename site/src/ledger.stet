// The results that this browser has kept: each quest's best basket, and the wins at the market.
import storage
import time { Date }
import ./rules/day { Day }
import ./rules/records { Records, score }
import ./rules/wins { Win, best_on, win_of }

live saved_records = storage.slot("records", Records {}, shows_notice: false)
pub live records = @saved_records.value
pub live is_best_unsaved = @saved_records.has_failed

// Two tabs that change one saved value at once can lose a change. So wins are only ever added, each
// under its own key, and a date's result is worked out from them.
live saved_wins = storage.records<Win>("wins", shows_notice: false)
pub live wins = @saved_wins.all.values()
pub live is_win_unsaved = @saved_wins.has_failed

// Keeps what a finished day came to, and returns whether that's a new best. Only a try at the
// market has a date that it `started_on`.
pub fn keep(day: Day, started_on: Date?) -> Bool {
  if started_on is some(date) { keep_try(day, date) } else { keep_best(day) }
}

fn keep_best(day: Day) -> Bool {
  (quest, eggs) = (day.quest, score(day))
  eggs > 0 and @saved_records.change(it => it.add(quest, eggs))
}

fn keep_try(day: Day, started_on: Date) -> Bool {
  claim before keep_win(win) { win_of(day, started_on) == win }

  win_of(day, started_on) is some(win) and keep_win(win)
}

fn keep_win(win: Win) -> Bool {
  if best_on(@wins, win.date) is some(best) and not win.beats(best) { return false }
  @saved_wins.set(win.key(), win)
  true
}
