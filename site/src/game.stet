// What the page knows, and the ways in which that changes.
import storage
import ./art/motion { Motion }
import ./rules/day { Day }
import ./rules/quests { Quest }
import ./rules/records { Records, score }
import ./sound

// A frame that comes later than this counts as no longer, so a hiccup doesn't eat the daylight.
const longest_frame_ms = 250

// Keys do nothing at dusk, so that someone who's still typing doesn't press a button by mistake.
const dusk_time = 3s

pub type Screen = title | playing | paused | dusk | recital

pub var screen = Screen.title
pub var today = Day(:troll, 0)
pub var motion = Motion {}
pub var is_new_best = false

// The ballad names the words that were hidden, so it has to wait for the end of the day.
tested claim (@screen is :dusk | :recital) == @today.is_over()

live saved_records = storage.slot("records", Records {})
pub live records = @saved_records.value

// Shows a quest's foe and country behind the title.
pub fn preview(quest: Quest) {
  if @screen == :title and quest != @today.quest { @today = Day(quest, 0) }
}

pub fn begin(quest: Quest) {
  @today = Day(quest, Random.below(1_000_000_000))
  @motion = fresh_motion()
  @screen = :playing
  sound.play_dawn()
}

pub fn go_home() {
  @today = Day(@today.quest, 0)
  @motion = fresh_motion()
  @screen = :title
}

// The clouds and the windmill carry on from where they were.
fn fresh_motion() -> Motion {
  is_calm = Window.matches_media("(prefers-reduced-motion: reduce)")
  Motion { is_calm, seconds: @motion.seconds }
}

pub fn pause() {
  if @screen == :playing { @screen = :paused }
}

pub fn resume() {
  if @screen == :paused { @screen = :playing }
}

task pause_when_away {
  loop {
    await Window.wait_for(["blur", "visibilitychange"])
    pause()
  }
}

pub fn type_letter(letter: u8) {
  // With the claims of `press` and `Day.type_letter`, one keystroke never advances two words.
  claim Day.type_letter.calls.size <= 1
  claim before Day.type_letter(_, typed) { typed == letter }

  if @screen != :playing { return }
  outcome = @today.type_letter(letter)
  @motion.show_letter(outcome, @today)
  sound.play_letter(outcome, @today.errands.active()?.typed else 0, @today.errands.depth())
  end_if_over()
}

pub fn chase() {
  // The letter that led to a chase isn't handed on to the hen's word.
  claim Day.type_letter never called

  if @screen != :playing { return }
  if not @today.chase() { return }
  @motion.show_new_word()
  sound.play_squawk()
}

pub fn ask_bard() {
  if @screen != :playing { return }
  if @today.ask_bard() { sound.play_lute(0) }
}

pub fn pass_time(elapsed_ms: Int) {
  if @screen == :paused { return }
  ms = elapsed_ms.clamp(0, longest_frame_ms)
  @motion.advance(F64(ms) / 1000.0, @today)
  if @screen != :playing { return }
  @today.pass_time(ms)
  end_if_over()
}

fn end_if_over() {
  if not @today.is_over() { return }
  @screen = :dusk
  if not @today.is_won() { sound.play_sunset() }
}

// A save may run other code, so no claim could count the letters of a keystroke that made one.
task keep_the_record {
  run while @screen == :dusk

  (quest, eggs) = (@today.quest, score(@today))
  @is_new_best = eggs > 0 and @saved_records.change(it => it.add(quest, eggs))
}

task call_the_bard {
  run while @screen == :dusk

  await sleep(dusk_time)
  @screen = :recital
}
