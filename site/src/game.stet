// What the page knows, and the ways in which that changes.
import storage
import time { Date }
import ./art/motion { Motion }
import ./calendar
import ./ledger
import ./rules/day { Day }
import ./rules/market { Market }
import ./rules/orders { filled_orders }
import ./rules/pace { Pace }
import ./rules/quests { Quest }
import ./rules/records { Records, score }
import ./rules/wins { is_practice, win_of }
import ./sound

// A frame that comes later than this counts as no longer, so a hiccup doesn't eat the daylight.
const longest_frame_ms = 250

// Keys do nothing at dusk, so that someone who's still typing doesn't press a button by mistake.
const dusk_time = 3s

pub type Screen = title | playing | paused | dusk | recital

pub var screen = Screen.title

pub var today = if calendar.link == :absent {
  Day(:troll, 0)
} else {
  Day.at_market(calendar.offered)
}

pub var motion = Motion {}
pub var is_new_best = false

// The local date when the latest try at the market was started.
var started_on = calendar.local_date
pub live is_practicing = is_practice(@today, @started_on)

// At the market, the day has been given its time up to this moment.
var timed_until = Clock.monotonic()
var pace = Pace()

// The ballad names the words that were hidden, so it has to wait for the end of the day.
tested claim (@screen is :dusk | :recital) == @today.is_over()

live saved_records = storage.slot("records", Records {}, shows_notice: false)
pub live records = @saved_records.value
pub live is_best_unsaved = @saved_records.has_failed

// Shows a quest's foe and country behind the title.
pub fn preview(quest: Quest) {
  is_shown = quest == @today.quest and @today.market is none
  if @screen == :title and not is_shown { @today = Day(quest, 0) }
}

pub fn preview_market() {
  market = calendar.offered
  if @screen == :title and @today.market != market { @today = Day.at_market(market) }
}

// One long sleep would miss a midnight that came while the device slept.
task follow_the_date {
  run while @screen == :title

  loop {
    calendar.refresh()
    if @today.market is not none { preview_market() }
    await sleep(1s)
  }
}

pub fn begin(quest: Quest) { begin_day(Day(quest, Random.below(1_000_000_000))) }

pub fn begin_offered_market() {
  calendar.refresh()
  begin_market(calendar.offered)
}

pub fn play_again() {
  calendar.refresh()
  match @today.market {
    some(market) => begin_market(market)
    none => begin(@today.quest)
  }
}

fn begin_market(market: Market) {
  @started_on = calendar.local_date
  @timed_until = Clock.monotonic()
  @pace = Pace()
  begin_day(Day.at_market(market))
}

fn begin_day(take day: Day) {
  @today = day
  @motion = fresh_motion()
  @screen = :playing
  sound.play_dawn()
}

pub fn go_home() {
  if calendar.link == :unreadable { calendar.drop_link() }
  calendar.refresh()
  @today = if @today.market is none {
    Day(@today.quest, 0)
  } else {
    Day.at_market(calendar.offered)
  }

  @motion = fresh_motion()
  @screen = :title
}

// The clouds and the windmill carry on from where they were.
fn fresh_motion() -> Motion {
  is_calm = Window.matches_media("(prefers-reduced-motion: reduce)")
  Motion { is_calm, seconds: @motion.seconds }
}

// Like each function that a key or a frame calls, these leave a paused day just as it is.
pub fn pause() {
  claim if old @screen == :paused { identical(@today, old @today) }

  keep_market_time()
  if @screen == :playing { @screen = :paused }
}

pub fn resume() {
  claim if old @screen == :paused { identical(@today, old @today) }

  keep_market_time()
  if @screen == :paused { @screen = :playing }
}

task pause_when_away {
  loop {
    await Window.wait_for(["blur", "visibilitychange"])
    pause()
  }
}

pub fn type_letter(letter: u8) {
  // With the claims of `press` and `Day.type_letter`, one keystroke never advances two words.
  claim Day.type_letter.calls.size <= 1
  claim before Day.type_letter(_, typed) { typed == letter }
  claim before Day.type_letter(_, _) { keep_market_time returned _ }
  claim if old @screen == :paused { identical(@today, old @today) }

  keep_market_time()
  if @screen != :playing { return }
  filled = filled_orders(@today).size
  outcome = @today.type_letter(letter)
  @motion.show_letter(outcome, @today)
  sound.play_letter(outcome, @today.errands.active()?.typed else 0, @today.errands.depth())
  if filled_orders(@today).size > filled { sound.play_market_bell() }
  end_if_over()
}

pub fn chase() {
  // The letter that led to a chase isn't handed on to the hen's word.
  claim Day.type_letter never called
  claim before Day.chase(_) { keep_market_time returned _ }
  claim if old @screen == :paused { identical(@today, old @today) }

  keep_market_time()
  if @screen != :playing { return }
  if not @today.chase() { return }
  @motion.show_new_word()
  sound.play_squawk()
}

pub fn ask_bard() {
  claim before Day.ask_bard(_) { keep_market_time returned _ }
  claim if old @screen == :paused { identical(@today, old @today) }

  keep_market_time()
  if @screen != :playing { return }
  if @today.ask_bard() { sound.play_lute(0) }
}

pub fn pass_time(elapsed_ms: Int) {
  claim if old @screen == :paused { identical(@today, old @today) }

  if @screen == :paused { return }
  ms = elapsed_ms.clamp(0, longest_frame_ms)
  @motion.advance(F64(ms) / 1000.0, @today)
  keep_market_time()
  pass_quest_time(ms)
}

fn pass_quest_time(ms: Int) {
  claim before Day.pass_time(day, _) { day.market is none }

  if @screen != :playing or @today.market is not none { return }
  @today.pass_time(ms)
  end_if_over()
}

// A market catches up with the clock at each key as well as each frame. Otherwise a key would count
// from the frame before it, and the hens would depend on when the frames came.
fn keep_market_time() {
  if @today.market is none { return }

  // What's rounded off here is left for the next call.
  elapsed_ms = (Clock.monotonic() - @timed_until + 500us).ms()
  @timed_until += Duration.from_ms(elapsed_ms)
  if @screen != :playing { return }
  @pace.pass_time(edit @today, min(elapsed_ms, longest_frame_ms))
  end_if_over()
}

fn end_if_over() {
  if not @today.is_over() { return }
  @screen = :dusk
  if not @today.is_won() { sound.play_sunset() }
}

// A save may run other code, so no claim could count the letters of a keystroke that made one.
task keep_the_record {
  run while @screen == :dusk and @today.market is none

  (quest, eggs) = (@today.quest, score(@today))
  @is_new_best = eggs > 0 and @saved_records.change(it => it.add(quest, eggs))
}

task keep_the_win {
  run while @screen == :dusk and @today.market is not none

  @is_new_best = keep_try(@today, @started_on)
}

fn keep_try(day: Day, start_date: Date) -> Bool {
  claim before ledger.keep(win) { win_of(day, start_date) == win }

  win_of(day, start_date) is some(win) and ledger.keep(win)
}

task call_the_bard {
  run while @screen == :dusk

  await sleep(dusk_time)
  @screen = :recital
}
