// The one thing that's most worth telling the player right now.
import ./day { Day }

// An unhurried typist needs about this long to get home.
const ms_a_letter = 450
const ms_to_recall = 1200
const ms_to_spare = 6000

pub type Advice = begin | hurry(letters: Int) | chase | recall | start_afresh | watch_for_eggs

pub fn advice(day: Day) -> Advice {
  if not day.has_begun { return :begin }
  letters = day.errands.letters_left()
  needed_ms = letters * ms_a_letter + day.errands.depth() * ms_to_recall + ms_to_spare
  if day.ms_left < needed_ms { return :hurry(letters) }
  if day.chicken_in_reach() is not none { return :chase }
  if day.is_from_memory { return :recall }
  if day.errands.active()?.typed == 0 { :start_afresh } else { :watch_for_eggs }
}
