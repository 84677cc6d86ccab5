// What the page knows, and the ways in which that changes.
import ./art/motion { Motion }
import ./calendar
import ./ledger
import ./menu
import ./rules/day { Day }
import ./rules/market { Market }
import ./rules/orders { filled_orders }
import ./rules/pace { Pace }
import ./rules/quests { Quest }
import ./rules/wins { is_practice }
import ./sound

// A frame that comes later than this counts as no longer, so a hiccup doesn't eat the daylight.
const longest_frame_ms = 250

// Keys do nothing at dusk, so that someone who's still typing doesn't press a button by mistake.
const dusk_time = 3s

pub type Screen = title | playing | paused | dusk | recital

pub var screen = Screen.title

// The day that's being played or sung. The title has no use for it, and shows `menu.backdrop`.
pub var day = Day(:troll, 0)

pub var motion = Motion {}
pub var is_new_best = false

// The local date when the latest try at the market was started.
var started_on = calendar.local_date
pub live is_practicing = is_practice(@day, @started_on)

// At the market, the day has been given its time up to this moment.
var timed_until = Clock.monotonic()
var pace = Pace()

// The ballad names the words that were hidden, so it has to wait for the end of the day.
tested claim (@screen is :dusk | :recital) == (@screen != :title and @day.is_over())

pub fn begin(quest: Quest) { begin_day(Day(quest, Random.below(1_000_000_000))) }

pub fn begin_offered_market() {
  calendar.refresh()
  begin_market(calendar.offered)
}

pub fn play_again() {
  calendar.refresh()
  match @day.market {
    some(market) => begin_market(market)
    none => begin(@day.quest)
  }
}

fn begin_market(market: Market) {
  @started_on = calendar.local_date
  @timed_until = Clock.monotonic()
  @pace = Pace()
  begin_day(Day.at_market(market))
}

fn begin_day(take fresh: Day) {
  @day = fresh
  @motion = fresh_motion()
  @screen = :playing
  sound.play_dawn()
}

pub fn go_home() {
  if calendar.link == :unreadable { calendar.drop_link() }
  calendar.refresh()
  menu.choose(menu.choice_for(@day))
  @motion = fresh_motion()
  @screen = :title
}

// The clouds and the windmill carry on from where they were.
fn fresh_motion() -> Motion {
  is_calm = Window.matches_media("(prefers-reduced-motion: reduce)")
  Motion { is_calm, seconds: @motion.seconds }
}

// Like each function that a key or a frame calls, these leave a paused day just as it is.
pub fn pause() {
  claim if old @screen == :paused { identical(@day, old @day) }

  keep_market_time()
  if @screen == :playing { @screen = :paused }
}

pub fn resume() {
  claim if old @screen == :paused { identical(@day, old @day) }

  keep_market_time()
  if @screen == :paused { @screen = :playing }
}

task pause_when_away {
  loop {
    await Window.wait_for(["blur", "visibilitychange"])
    pause()
  }
}

pub fn type_letter(letter: u8) {
  // With the claims of `press` and `Day.type_letter`, one keystroke never advances two words.
  claim Day.type_letter.calls.size <= 1
  claim before Day.type_letter(_, typed) { typed == letter }
  claim before Day.type_letter(_, _) { keep_market_time returned _ }
  claim if old @screen == :paused { identical(@day, old @day) }

  keep_market_time()
  if @screen != :playing { return }
  filled = filled_orders(@day).size
  outcome = @day.type_letter(letter)
  @motion.show_letter(outcome, @day)
  sound.play_letter(outcome, @day.errands.active()?.typed else 0, @day.errands.depth())
  if filled_orders(@day).size > filled { sound.play_market_bell() }
  end_if_over()
}

pub fn chase() {
  // The letter that led to a chase isn't handed on to the hen's word.
  claim Day.type_letter never called
  claim before Day.chase(_) { keep_market_time returned _ }
  claim if old @screen == :paused { identical(@day, old @day) }

  keep_market_time()
  if @screen != :playing { return }
  if not @day.chase() { return }
  @motion.show_new_word()
  sound.play_squawk()
}

pub fn ask_bard() {
  claim before Day.ask_bard(_) { keep_market_time returned _ }
  claim if old @screen == :paused { identical(@day, old @day) }

  keep_market_time()
  if @screen != :playing { return }
  if @day.ask_bard() { sound.play_lute(0) }
}

pub fn pass_time(elapsed_ms: Int) {
  claim if old @screen == :paused { identical(@day, old @day) }

  if @screen == :paused { return }
  ms = elapsed_ms.clamp(0, longest_frame_ms)
  seconds = F64(ms) / 1000.0
  if @screen == :title {
    @motion.advance(seconds, menu.backdrop)
  } else {
    @motion.advance(seconds, @day)
  }

  keep_market_time()
  pass_quest_time(ms)
}

fn pass_quest_time(ms: Int) {
  claim before Day.pass_time(timed, _) { timed.market is none }

  if @screen != :playing or @day.market is not none { return }
  @day.pass_time(ms)
  end_if_over()
}

// A market catches up with the clock at each key as well as each frame. Otherwise a key would count
// from the frame before it, and the hens would depend on when the frames came.
fn keep_market_time() {
  if @day.market is none { return }

  // What's rounded off here is left for the next call.
  elapsed_ms = (Clock.monotonic() - @timed_until + 500us).ms()
  @timed_until += Duration.from_ms(elapsed_ms)
  if @screen != :playing { return }
  @pace.pass_time(edit @day, min(elapsed_ms, longest_frame_ms))
  end_if_over()
}

fn end_if_over() {
  if not @day.is_over() { return }
  @screen = :dusk
  if not @day.is_won() { sound.play_sunset() }
}

// A save may run other code, so no claim could count the letters of a keystroke that made one.
task keep_the_result {
  run while @screen == :dusk

  @is_new_best = ledger.keep(@day, @started_on)
}

task call_the_bard {
  run while @screen == :dusk

  await sleep(dusk_time)
  @screen = :recital
}
