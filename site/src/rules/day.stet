// One day of play, from the first letter to the sunset. Nothing here knows about the page.
import random { Rng }
import ./errands { Errand, Errands, Word }
import ./market { Market }
import ./quests { Quest }
import ./said { Mark, marks_so_far, taken_up_at }
import ./tiles { active_tiles }
import ./words { chicken_words }
import ./yard { Chicken, Yard }

pub const stumble_ms = 500
pub const reminder_ms = 5000
const release_gap_ms = 700

// What the bard will sing about. A chicken that interrupts the heroic word has a depth of 1.
pub type Deed =
  | chased(word: Word, suspended: Errand, depth: Int)
  | caught(word: Word, resumed: Errand, depth: Int)
  | stumbled
  | forgot(word: Word)

// The heroic word counts once, a chicken that interrupts it twice, one inside that three times.
pub fn multiplier(depth: Int) -> Int { depth + 1 }

pub fn reward(word: Word, depth: Int) -> Int {
  claim result == word.size * (depth + 1)

  word.size * multiplier(depth)
}

pub type Day {
  pub readonly quest: Quest,
  // This is none on the three quests.
  pub readonly market: Market? = none,
  pub readonly heroic_word: Word,
  pub readonly errands: Errands,
  pub readonly yard: Yard,
  // This is none after a wrong letter or a chase, since neither can lead to a chase.
  pub readonly just_typed: u8? = none,
  // Whether the active word has been resumed, and the bard hasn't been asked for it since.
  pub readonly is_from_memory: Bool = false,
  // The sun stands still until the first letter has been typed.
  pub readonly has_begun: Bool = false,
  pub readonly ms_left: Int,
  pub readonly eggs: Int = 0,
  pub readonly deeds: List<Deed> = [],
  ms_to_release: Int = 0,
  rng: Rng,
}
  // SPEC.md's three rules hold whatever is done to a day, even by a method that's added later.
  // Suspended words resume at the exact letter where they stopped, latest first, and one keystroke
  // never advances two words.
  claim every method { keeps_suspended_words(old @errands.stack, @errands.stack) }
  // Chickens are chosen from the built-in list, to match a letter still ahead in the active word.
  claim every method { has_fitting_newcomers(old @yard.chickens, self) }
  // What's true of any day:
  claim 0 <= @ms_left <= @quest.daylight_ms
  // The last word can only be finished while the sun is still up.
  claim if @errands.stack.is_empty() { @ms_left > 0 }
  claim if not @errands.stack.is_empty() { @errands.stack[0].word == @heroic_word }
  // No hen is chased twice, and one that has been chased doesn't run past again.
  claim every later, deed in @deeds {
    if deed is :chased(word, _, _) { not was_chased(word, @deeds[..later]) }
  }
  claim every chicken in @yard.chickens { not was_chased(chicken.word, @deeds) }
  // So no running hen shows the word of one that's waiting to be resumed.
  claim every depth in 1..@errands.stack.size { was_chased(@errands.stack[depth].word, @deeds) }
  // A hen that has been caught never comes back among the unfinished words.
  claim every deed in @deeds {
    if deed is :caught(word, _, depth) {
      was_chased(word, @deeds) and @errands.stack.get(depth)?.word != word
    }
  }
  claim if not @errands.stack.is_empty() {
    0 <= taken_up_at(@deeds) <= @errands.stack[@errands.stack.size - 1].typed
  }
  claim @has_begun or @just_typed is none
  // Nothing has been said before the first right letter, and something has after it.
  claim if not @errands.stack.is_empty() { @has_begun == not marks_so_far(self).is_empty() }
  // What else every method keeps to:
  claim every method { @quest == old @quest and @heroic_word == old @heroic_word }
  claim every method { @market == old @market }
  claim every method { @ms_left <= old @ms_left }
  // Eggs are never taken away, and only a finished word adds any.
  claim every method {
    @eggs == old @eggs or (@eggs > old @eggs and @errands.stack.size < old @errands.stack.size)
  }
  // A hidden word comes back into view only at the bard's price.
  claim every method {
    if old @is_from_memory and not @is_from_memory {
      @errands.stack.size > old @errands.stack.size or @ms_left <= old @ms_left - 5000
    }
  }
  claim every method {
    @is_from_memory or @errands.stack.size >= old @errands.stack.size
  }
  // Nothing changes once the day is over.
  claim every method {
    if old @is_over() { identical(self, old self) }
  }

// The words under the active one stay just as they were, and in order. The active word may gain one
// letter, and leaves the stack only by its last. It can't move in the step that suspends it.
spec fn keeps_suspended_words(before: [Errand], after: [Errand]) -> Bool {
  if before.is_empty() { return after.is_empty() }
  top = before.size - 1
  if after.size == top {
    after == before[..top] and before[top].typed == before[top].word.size - 1
  } else if after.size == top + 1 {
    after[..top] == before[..top]
      and after[top].word == before[top].word
      and before[top].typed <= after[top].typed <= before[top].typed + 1
  } else {
    after.size == top + 2 and after[..top + 1] == before and after[top + 1].typed == 0
  }
}

// Each running chicken was there `earlier`, or else is from the list and matches a letter that's
// still ahead, other than the active word's last.
spec fn has_fitting_newcomers(earlier: [Chicken], day: Day) -> Bool {
  every chicken in day.yard.chickens {
    (any other in earlier { other.word == chicken.word })
      or (chicken_words.has(chicken.word)
        and day.errands.stack.last() is some(active)
        and any at in active.typed..active.word.size - 1 { active.word[at] == chicken.word[0] })
  }
}

spec fn was_chased(word: Word, deeds: [Deed]) -> Bool {
  any deed in deeds { deed is :chased(chased, _, _) and chased == word }
}

pub fn Day.new(quest: Quest, seed: Int) -> Day {
  claim result.errands.stack == [Errand { word: result.heroic_word, typed: 0 }]
  claim result.yard.chickens.is_empty() and result.eggs == 0 and result.ms_left == quest.daylight_ms
  claim result.quest == quest and quest.heroic_words().has(result.heroic_word)
  claim result.deeds.is_empty() and result.just_typed is none
  claim not result.has_begun and not result.is_from_memory and result.market is none

  var rng = random.new(seed)
  heroic_word = rng.choice(quest.heroic_words()) else panic("a quest has no heroic word")
  errands = Errands(heroic_word)
  Day { quest, heroic_word, errands, yard: Yard(), ms_left: quest.daylight_ms, rng }
}

pub fn Day.at_market(market: Market) -> Day {
  claim result.market == market and result.quest == market.quest()
  claim result.errands.stack == [Errand { word: market.heroic_word(), typed: 0 }]
  claim result.yard.chickens.is_empty() and result.eggs == 0
  claim result.ms_left == market.quest().daylight_ms
  claim result.deeds.is_empty() and result.just_typed is none
  claim not result.has_begun and not result.is_from_memory

  (quest, heroic_word) = (market.quest(), market.heroic_word())
  (errands, rng) = (Errands(heroic_word), random.new(market.date.day_number()))
  Day { quest, market, heroic_word, errands, yard: Yard(), ms_left: quest.daylight_ms, rng }
}

pub fn Day.is_won(self) -> Bool {
  claim result == (@errands.stack.size == 0)

  @errands.stack.is_empty()
}

pub fn Day.is_over(self) -> Bool {
  claim result == (@errands.stack.size == 0 or @ms_left <= 0)

  @is_won() or @ms_left == 0
}

pub type Outcome = ignored | stumbled | advanced | caught(eggs: Int) | won

pub fn Day.type_letter(edit self, letter: u8) -> Outcome {
  spec top = old @errands.stack.size - 1
  spec before = old @errands.stack[top]
  spec is_right = result is :advanced | :caught(_) | :won
  spec is_finished = result is :caught(_) | :won

  // Only the active word changes, and by one letter. If it's finished, the latest suspended word is
  // left on top, just as it was.
  claim @errands.stack == match result {
    :ignored | :stumbled => old @errands.stack
    :advanced => old @errands.stack[..top] + [Errand { word: before.word, typed: before.typed + 1 }]
    :caught(_) | :won => old @errands.stack[..top]
  }

  // A letter is ignored only after sunset or the last word, whatever `is_over` says.
  claim if old @ms_left == 0 or old @errands.stack.is_empty() {
    result == :ignored
  } else if letter != before.word[before.typed] {
    result == :stumbled
  } else if before.typed < before.word.size - 1 {
    result == :advanced
  } else if top > 0 {
    result == :caught(@eggs - old @eggs)
  } else {
    result == :won
  }

  // A finished word pays its length times its multiplier, and the word that resumes is hidden.
  claim if is_finished { @eggs == old @eggs + before.word.size * (top + 1) }
  claim @is_from_memory == (old @is_from_memory or is_finished)

  // The first right letter begins the day. From then on, a wrong one costs half a second.
  spec is_charged = result == :stumbled and old @has_begun
  claim @has_begun == (old @has_begun or is_right)
  claim @ms_left == (if is_charged { max(old @ms_left - 500, 0) } else { old @ms_left })

  // Only a right letter can bring a hen in reach. On a word that's in view, it does exactly if it
  // had an egg.
  claim identical(@yard, old @yard)
  claim result == :ignored or @just_typed == (if is_right { some(letter) } else { none })
  claim if is_right and not old @is_from_memory {
    active_tiles(old self)[before.typed].has_chicken == (@chicken_in_reach() is not none)
  }

  // The bard is told of a catch, and of a stumble that cost daylight.
  claim if result is :caught(_) {
    @deeds == old @deeds + [:caught(before.word, @errands.stack[top - 1], top)]
  } else {
    @deeds == (if is_charged { old @deeds + [:stumbled] } else { old @deeds })
  }

  // A right letter goes on the end of what's been said, and a catch closes a bracket.
  spec mark = Mark.letter(letter, before.word, top, before.typed)
  claim match result {
    :advanced => marks_so_far(self) == marks_so_far(old self) + [mark]
    :caught(_) => marks_so_far(self) == marks_so_far(old self) + [mark, Mark.closing]
    :stumbled => marks_so_far(self) == marks_so_far(old self)
    :ignored | :won => true
  }

  if @is_over() { return :ignored }
  depth = @errands.depth()
  word = @errands.stack[depth].word
  stroke = @errands.type_letter(letter)
  if stroke == :missed {
    @stumble()
    return :stumbled
  }

  @has_begun = true
  @just_typed = letter
  if stroke == :advanced { return :advanced }

  eggs = reward(word, depth)
  @eggs += eggs
  @is_from_memory = true
  resumed = @errands.active() else return :won
  @deeds.push(:caught(word, resumed, depth))
  :caught(eggs)
}

fn Day.stumble(edit self) {
  require not @is_over()

  @just_typed = none
  if not @has_begun { return }
  @ms_left = max(@ms_left - stumble_ms, 0)
  @deeds.push(:stumbled)
}

// The chicken that `chase` would go after.
pub fn Day.chicken_in_reach(self) -> Chicken? {
  claim if result is some(chicken) { @yard.chickens.has(chicken) }

  if @is_over() { return none }
  letter = try @just_typed
  @yard.chickens.first_where(chicken => chicken.initial() == letter)
}

// Chases the chicken whose first letter was just typed, and returns false if there's none. That
// letter went to the suspended word, so the chicken's word starts from its beginning.
pub fn Day.chase(edit self) -> Bool {
  claim result
    == (not old @is_over()
      and any chicken in old @yard.chickens { old @just_typed == some(chicken.word[0]) })

  // The hen that's chased is the one that the page lights up.
  claim match old @chicken_in_reach() {
    none => not result and identical(self, old self)
    some(hen) => {
      top = old @errands.stack.size - 1
      result
        and old @just_typed == some(hen.word[0])
        // The active word is suspended where it is, and hers is in view from its first letter.
        and @errands.stack == old @errands.stack + [Errand { word: hen.word, typed: 0 }]
        and not @is_from_memory
        // One letter can't start two chases.
        and @just_typed is none
        // The bard is told which hen it was, and where the suspended word broke off.
        and @deeds == old @deeds + [:chased(hen.word, old @errands.stack[top], top + 1)]
        and marks_so_far(self) == marks_so_far(old self) + [Mark.opening]
    }
  }

  // A chase takes no daylight, and brings no new hen.
  claim @ms_left == old @ms_left and @has_begun == old @has_begun
  claim every chicken in @yard.chickens { (old @yard.chickens).has(chicken) }

  if @is_over() { return false }
  letter = @just_typed else return false
  chicken = @yard.single_out(letter) else return false
  suspended = @errands.stack[@errands.depth()]
  @deeds.push(:chased(chicken.word, suspended, @errands.depth() + 1))
  @errands.interrupt(chicken.word)
  @is_from_memory = false
  @just_typed = none

  // The new word is short, so a chicken for it has to come at once.
  @ms_to_release = 0
  true
}

pub fn Day.can_ask_bard(self) -> Bool {
  @is_from_memory and not @is_won() and @ms_left > reminder_ms
}

// The bard shows a forgotten word until it's next suspended, but takes his time about it.
pub fn Day.ask_bard(edit self) -> Bool {
  claim result == (old @is_from_memory and not old @is_over() and old @ms_left > 5000)
  claim if result {
    not @is_from_memory
      and @ms_left == old @ms_left - 5000
      and @deeds == old @deeds + [:forgot(@errands.stack[@errands.stack.size - 1].word)]
  } else {
    identical(self, old self)
  }

  // Asking for help never ends the day, or loses the hero's place.
  claim @is_over() == old @is_over()
  claim identical(@yard, old @yard) and @has_begun == old @has_begun
  claim identical(@errands, old @errands) and @just_typed == old @just_typed
  claim if result { marks_so_far(self) == marks_so_far(old self) }

  if not @can_ask_bard() { return false }
  @ms_left -= reminder_ms
  @is_from_memory = false
  @deeds.push(:forgot(@errands.stack[@errands.depth()].word))
  true
}

pub fn Day.pass_time(edit self, ms: Int) {
  require ms >= 0
  claim identical(@errands, old @errands) and @has_begun == old @has_begun
  claim @just_typed == old @just_typed and @is_from_memory == old @is_from_memory
  claim @deeds == old @deeds
  claim @is_won() or marks_so_far(self) == marks_so_far(old self)
  claim if not old @is_over() {
    @ms_left == (if @has_begun { max(old @ms_left - ms, 0) } else { old @ms_left })
  }

  if @is_over() { return }
  if @has_begun { @ms_left = max(@ms_left - ms, 0) }
  @yard.run(ms, @quest, @just_typed, @errands.chances())
  @ms_to_release -= ms
  if @ms_to_release > 0 { return }
  active = @errands.stack[@errands.depth()]
  was_released = @yard.release(active, @quest, @chased_words(), edit @rng)
  @ms_to_release = if was_released { release_gap_ms } else { release_gap_ms / 4 }
}

pub fn Day.chased_words(self) -> List<Word> {
  claim every deed in @deeds {
    if deed is :chased(word, _, _) { result.has(word) }
  }

  @deeds.filter_map(deed => if deed is :chased(word, _, _) { some(word) } else { none })
}

pub fn Day.caught_words(self) -> List<Word> {
  @deeds.filter_map(deed => if deed is :caught(word, _, _) { some(word) } else { none })
}

pub fn Day.deepest_catch(self) -> Int? {
  @deeds.filter_map(deed => if deed is :caught(_, _, depth) { some(depth) } else { none }).max()
}
