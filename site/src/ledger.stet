// The wins at the market that this browser has kept.
import storage
import ./rules/wins { Win, best_on }

// Two tabs that change one saved value at once can lose a change. So wins are only ever added, each
// under its own key, and a date's result is worked out from them.
live saved = storage.records<Win>("wins", shows_notice: false)
pub live wins = @saved.all.values()
pub live is_win_unsaved = @saved.has_failed

// Returns whether this is its date's new best.
pub fn keep(win: Win) -> Bool {
  if best_on(@wins, win.date) is some(best) and not win.beats(best) { return false }
  @saved.set(win.key(), win)
  true
}
