// Plays whole days, with nested chases, wrong letters and reminders, beside a diary that follows
// only the keys. The basket, the utterance and the ballad all have to agree with it.
import random
import time
import ./ballad { compose }
import ./day { Day }
import ./errands { Word }
import ./market { Market, markets_between }
import ./orders { Order, recalled_words, rosettes }
import ./quests { Quest }
import ./records { score }
import ./utterance { in_one_breath }
import ./villagers { owner_of }

// What one couplet has to mention, and how deep it is.
data Entry { depth: Int, mentions: List<Text>, is_catch: Bool = false }

data Begun {
  word: Word,
  said: Text = "",
  // Where its letters are in the day's breath.
  places: List<Int> = [],
  // Whether it has been chased or paid for since it was last suspended.
  is_in_view: Bool = true,
  has_resumed: Bool = false,
  // The stumbles and reminders in this word since it first resumed.
  slips: Int = 0,
}

data Diary {
  begun: List<Begun>,
  breath: Text = "",
  eggs: Int = 0,
  stumbles: Int = 0,
  chased: List<Word> = [],
  catch_depths: List<Int> = [],
  caught: List<Word> = [],
  recalled: Int = 0,
  entries: List<Entry> = [],
}

fn Diary.top(self) -> Begun { @begun[@begun.size - 1] }

fn Diary.next_letter(self) -> u8 { @top().word[@top().said.size] }

fn name(word: Word) -> Text { word[..1].upper_ascii() + word[1..] }

fn Diary.note_chase(edit self, word: Word) {
  mentions: List<Text> = ["“{@top().said}—”", name(word), "the {owner_of(word).name}"]
  @entries.push(Entry { depth: @begun.size, mentions })
  @begun[@begun.size - 1].is_in_view = false
  @begun.push(Begun { word })
  @chased.push(word)
  @breath += "("
}

fn Diary.note_slip(edit self) {
  if @top().has_resumed { @begun[@begun.size - 1].slips += 1 }
}

fn Diary.note_letter(edit self, letter: u8) {
  @begun[@begun.size - 1].places.push(@breath.size)
  @breath.push(letter)
  @begun[@begun.size - 1].said.push(letter)
  word = copy @top().word
  if @top().said != word { return }
  @eggs += word.size * @begun.size
  if @top().has_resumed and @top().slips == 0 { @recalled += 1 }
  _ = @begun.pop()
  if @begun.is_empty() { return }

  @begun[@begun.size - 1].has_resumed = true
  @caught.push(word)
  @breath += ")"
  @catch_depths.push(@begun.size)

  // Catches in a row share a couplet, which says where the last of them leaves the hero.
  var mentions: List<Text> = ["“{@top().said}—”", name(word)]
  if @entries.last()?.is_catch == true {
    earlier = @entries.pop() else panic("there was a last entry")
    mentions.extend(earlier.mentions[1..])
  }

  @entries.push(Entry { depth: @begun.size - 1, mentions, is_catch: true })
}

// The mist leaves a suspended or resumed word only its last letter.
fn Diary.breath_in_mist(self) -> Text {
  var marks = List.filled_by(@breath.size, at => Text(@breath[at..at + 1]))
  for begun in @begun.filter(begun => not begun.is_in_view) {
    for place in begun.places[..begun.places.size - 1] { marks[place] = "•" }
  }

  marks.join("")
}

// The player chases no deeper than `nerve`, and lets up to `slowness` ms go by before each key.
fn play_out(edit day: Day, seed: Int, nerve: Int, slowness: Int) -> Diary {
  var diary = Diary { begun: [Begun { word: day.heroic_word }] }, rng = random.new(seed)
  loop {
    day.pass_time(rng.below(slowness))
    if day.is_over() { return diary }
    roll = rng.below(20)
    if roll == 0 {
      expect day.type_letter(if diary.next_letter() == 'q' { 'z' } else { 'q' }) == :stumbled
      if not diary.breath.is_empty() { diary.stumbles += 1 }
      diary.note_slip()
    } else if roll == 1 and day.ask_bard() {
      diary.note_slip()
      diary.begun[diary.begun.size - 1].is_in_view = true
      diary.entries.push(Entry {
        depth: diary.begun.size - 1,
        mentions: ["“It’s {diary.top().word},”"],
      })
    } else if diary.begun.size <= nerve and day.chicken_in_reach() is some(hen) {
      word = copy hen.word
      expect diary.breath.replace(")", "").ends_with(word[..1]) and not diary.chased.has(word)
      expect day.chase()
      diary.note_chase(word)
    } else {
      letter = diary.next_letter()
      expect day.type_letter(letter) is :advanced | :caught(_) | :won
      diary.note_letter(letter)
    }

    expect day.eggs == diary.eggs and recalled_words(day) == diary.recalled

    // This is what a pause would show.
    expect day.has_begun == not diary.breath.is_empty()
    if day.is_over() { continue }
    line = if day.quest == :dragon { diary.breath_in_mist() } else { copy diary.breath }
    expect in_one_breath(day) == "{line}—"
  }
}

fn Diary.rosettes(self, market: Market?) -> List<Order> {
  orders = market?.orders() else return []
  if not @begun.is_empty() { return [] }
  var earned = List<Order>()
  if @catch_depths.any(depth => depth + 1 >= orders.multiplier) { earned.push(:deep_catch) }
  if @caught.count(word => owner_of(word) == orders.villager) >= 3 { earned.push(:ribboned_hens) }
  if @recalled >= orders.words { earned.push(:recall) }
  earned
}

fn expect_agreement(day: Day, diary: Diary) {
  is_won = diary.begun.is_empty()
  expect day.is_won() == is_won and score(day) == (if is_won { diary.eggs } else { 0 })
  expect day.caught_words().size == diary.catch_depths.size
  expect day.deepest_catch() == diary.catch_depths.max()
  expect in_one_breath(day) == diary.breath + (if is_won { "!" } else { "—" })

  earned = diary.rosettes(day.market)
  expect rosettes(day) == earned
  sung = compose(day)
  ballad = sung[..sung.size - earned.size]
  expect sung[ballad.size..].all(couplet => couplet.first.starts_with("A rosette"))
  expect ballad.size == max(diary.entries.size, 1) + 3
  for at, entry in diary.entries {
    couplet = ballad[at + 1]
    expect couplet.depth == entry.depth
    for mention in entry.mentions { expect "{couplet.first} {couplet.second}".contains(mention) }
  }

  counted = if diary.stumbles == 0 { "And never" } else { "I counted {diary.stumbles} stumble" }
  expect ballad[ballad.size - 2].first.starts_with(counted)
  ending = ballad[ballad.size - 1]
  expect ending.first.contains(day.heroic_word.upper_ascii()) == is_won
  for left in diary.begun { expect ending.second.contains("“{left.word}”") }
}

type Nerve = Int where 0 <= it <= 12
type Slowness = Int where 1 <= it <= 3000

test "the bard recites just what the player did" (
  quest: Quest,
  seed: Int,
  nerve: Nerve,
  slowness: Slowness,
) {
  var day = Day(quest, seed)
  diary = play_out(edit day, seed, nerve, slowness)
  expect_agreement(day, diary)
}

// Generated days are often short, so these are sure to use every verse, and to end both ways.
test "the bard keeps up with long days, won and lost" {
  var longest_won = 0, longest_lost = 0
  for quest in Quest.all {
    for nerve in [1, 2, 12] {
      var day = Day(quest, nerve)
      diary = play_out(edit day, nerve, nerve, 400)
      expect_agreement(day, diary)
      if day.is_won() {
        longest_won = max(longest_won, diary.chased.size)
      } else {
        longest_lost = max(longest_lost, diary.chased.size)
      }
    }
  }

  expect longest_won > 8 and longest_lost > 8
}

test "a market's rosettes and ballad agree with what the player did" (
  date: time.Date,
  seed: Int,
  nerve: Nerve,
  slowness: Slowness,
) {
  var day = Day.at_market(Market { date })
  diary = play_out(edit day, seed, nerve, slowness)
  expect_agreement(day, diary)
}

test "markets are won with each number of rosettes, and lost" {
  var results = Set<(Bool, Int)>()
  for market in markets_between("2027-01-01", "2027-01-14") {
    for nerve in [0, 1, 3, 7] {
      var day = Day.at_market(market)
      diary = play_out(edit day, nerve, nerve, 250)
      expect_agreement(day, diary)
      results.add((day.is_won(), rosettes(day).size))
    }
  }

  expect results.size == 5
}
