// The screen that's up, the day that's being played, and what each key and frame does to them.
import ./art/motion { Motion }
import ./calendar
import ./ledger
import ./menu
import ./rules/day { Day }
import ./rules/orders { filled_orders }
import ./rules/quests { Quest }
import ./rules/wins { is_practice }
import ./sound
import ./timekeeper { Timekeeper, longest_frame_ms }

// Keys do nothing at dusk, so that someone who's still typing doesn't press a button by mistake.
const dusk_time = 3s

pub type Screen = title | playing | paused | dusk | recital

pub var screen = Screen.title
pub var motion = Motion {}
pub var is_new_best = false

// The day that's being played or sung. The title has no use for it, and shows `menu.backdrop`.
pub var day = Day(:troll, 0)
var keeper = Timekeeper.quest
pub live is_practicing = @keeper.started_on() is some(date) and is_practice(@day, date)

// The ballad names the words that were hidden, so it has to wait for the end of the day.
tested claim (@screen is :dusk | :recital) == (@screen != :title and @day.is_over())

// From screen to screen

pub fn begin_quest(quest: Quest) { begin(Day(quest, Random.below(1_000_000_000))) }

pub fn begin_offered_market() {
  calendar.refresh()
  begin(Day.at_market(calendar.offered))
}

pub fn play_again() {
  calendar.refresh()
  match @day.market {
    some(market) => begin(Day.at_market(market))
    none => begin_quest(@day.quest)
  }
}

fn begin(take fresh: Day) {
  @keeper = Timekeeper(fresh, calendar.local_date)
  @day = fresh
  @motion = fresh_motion()
  @screen = :playing
  sound.play_dawn()
}

pub fn go_home() {
  if calendar.link == :unreadable { calendar.drop_link() }
  calendar.refresh()
  menu.choose(menu.choice_for(@day))
  @motion = fresh_motion()
  @screen = :title
}

// The clouds and the windmill carry on from where they were.
fn fresh_motion() -> Motion {
  is_calm = Window.matches_media("(prefers-reduced-motion: reduce)")
  Motion { is_calm, seconds: @motion.seconds }
}

// Like each function that a key or a frame calls, these leave a paused day just as it is.
pub fn pause() {
  claim if old @screen == :paused { identical(@day, old @day) }

  if catch_up_if_playing() { @screen = :paused }
}

pub fn resume() {
  claim if old @screen == :paused { identical(@day, old @day) }

  if @screen != :paused { return }
  @keeper.skip_pause()
  @screen = :playing
}

task pause_when_away {
  loop {
    await Window.wait_for(["blur", "visibilitychange"])
    pause()
  }
}

fn end_if_over() {
  if not @day.is_over() { return }
  @screen = :dusk
  if not @day.is_won() { sound.play_sunset() }
}

// A save may run other code, so no claim could count the letters of a keystroke that made one.
task keep_the_result {
  run while @screen == :dusk

  @is_new_best = ledger.keep(@day, @keeper.started_on())
}

task call_the_bard {
  run while @screen == :dusk

  await sleep(dusk_time)
  @screen = :recital
}

// Keys and frames

// Brings a day that's being played up to this moment, and returns whether it's still going.
fn catch_up_if_playing() -> Bool {
  if @screen != :playing { return false }
  @keeper.catch_up(edit @day)
  end_if_over()
  @screen == :playing
}

pub fn type_letter(letter: u8) {
  // With the claims of `press` and `Day.type_letter`, one keystroke never advances two words.
  claim Day.type_letter.calls.size <= 1
  claim before Day.type_letter(_, typed) { typed == letter }
  claim before Day.type_letter(_, _) { Timekeeper.catch_up returned _ }
  claim if old @screen == :paused { identical(@day, old @day) }

  if not catch_up_if_playing() { return }
  filled = filled_orders(@day).size
  outcome = @day.type_letter(letter)
  @motion.show_letter(outcome, @day)
  sound.play_letter(outcome, @day.errands.active()?.typed else 0, @day.errands.depth())
  if filled_orders(@day).size > filled { sound.play_market_bell() }
  end_if_over()
}

pub fn chase() {
  // The letter that led to a chase isn't handed on to the hen's word.
  claim Day.type_letter never called
  claim before Day.chase(_) { Timekeeper.catch_up returned _ }
  claim if old @screen == :paused { identical(@day, old @day) }

  if not catch_up_if_playing() or not @day.chase() { return }
  @motion.show_new_word()
  sound.play_squawk()
}

pub fn ask_bard() {
  claim before Day.ask_bard(_) { Timekeeper.catch_up returned _ }
  claim if old @screen == :paused { identical(@day, old @day) }

  if catch_up_if_playing() and @day.ask_bard() { sound.play_lute(0) }
}

pub fn pass_time(elapsed_ms: Int) {
  claim if old @screen == :paused { identical(@day, old @day) }

  ms = elapsed_ms.clamp(0, longest_frame_ms)
  seconds = F64(ms) / 1000.0
  match @screen {
    :title => @motion.advance(seconds, menu.backdrop)
    :playing => {
      @motion.advance(seconds, @day)
      @keeper.pass_frame(edit @day, ms)
      end_if_over()
    }
    :paused => {}
    :dusk | :recital => @motion.advance(seconds, @day)
  }
}
