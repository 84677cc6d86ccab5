// Held, overlapping and stray keys, on every screen. Quick typists overlap their keys, and anyone
// may hold one down.
import test_tabs { BrowserTab, css, wait }
import ./marketgoer { orders_shown, start_market, type_steadily }
import ./player {
  active_word, approach_chicken, chase_next, letters_ahead, start, text_of, type_keys,
  wait_out_dusk,
}
import ./routes { Route, follow, reach }

with test_tabs

// These end at dusk. The keys that finish the word come too late on the day that's lost.
const quick_win: Route = [:face_the_wizard, :finish_the_word]
const win: Route = [:face_the_wizard, :catch_a_hen, :finish_the_word]
const loss: Route = [:face_the_wizard, :catch_a_hen, :wait_for_sunset, :finish_the_word]

// Someone who has clicked Mute has left the focus on a button, which a stray key could press.
const muted_day: Route = [:face_the_wizard, :click_mute]

const game_keys = "space a ? escape"

fn expect_keys_to_do_nothing(tab: BrowserTab, keys: Str) {
  before = tab.screen()
  for key in keys.words() {
    tab.press(key)
    expect (key, tab.screen()) == (key, before)
  }
}

// The way to each screen, and all that can have the focus there.
const places: List<(Route, List<Text>)> = [
  ([], ["Face the Troll", "Market Day", "Mute"]),
  ([:face_the_wizard, :type_a_letter], ["Pause", "Mute"]),
  (
    [:face_the_wizard, :type_a_letter, :press_escape],
    ["Carry on", "Start over", "Quests", "The day so far"],
  ),
  (quick_win, ["Pause", "Mute"]),
  (
    quick_win + [:wait_for_the_ballad],
    ["The bard’s ballad", "Verses", "Show the whole ballad", "Play again", "Quests", "Mute"],
  ),
]

// A press may act as it goes down or as it comes up, but not at both, and never in between.
fn acts_at_most_once(tab: BrowserTab, key: Str, is_dusk: Bool) -> Bool {
  before = tab.screen()
  tab.key_down(key)
  has_acted = tab.screen() != before
  if is_dusk { wait_out_dusk() }
  held = tab.screen()
  for _ in 0..2 {
    tab.key_repeat(key)
    if tab.screen() != held { return false }
  }

  tab.key_up(key)
  tab.screen() == held or not (has_acted or is_dusk)
}

fn find_second_acts(key: Str) -> List<Text> {
  var faults = List<Text>()
  for (route, controls) in places {
    for control in controls {
      tab = reach(route)
      tab.focus(control)
      if not acts_at_most_once(tab, key, route == quick_win) {
        faults.push("{control}, after {route.map(step => step.name).join(", ")}")
      }

      tab.close()
    }
  }

  faults
}

test "one press of Enter acts at most once, on any screen and wherever the focus is" {
  set_time_limit(10m)
  expect find_second_acts("enter") == []
}

test "so does one press of Space" {
  set_time_limit(10m)
  expect find_second_acts("space") == []
}

test "so does one press of Escape" {
  set_time_limit(10m)
  expect find_second_acts("escape") == []
}

// The way to where a key goes down, and what happens while it's held.
const holds: List<(Route, Route)> = [
  (muted_day, []),
  (muted_day, [:leave_the_tab]),
  (muted_day + [:finish_the_word], [:wait_for_the_ballad]),
  (quick_win, [:wait_for_the_ballad]),
]

test "a held key does no more than its first press, whatever has come up since" {
  set_time_limit(5m)
  for (route, meanwhile) in holds {
    for key in game_keys.words() {
      tab = reach(route)
      tab.key_down(key)
      follow(tab, meanwhile)
      before = tab.screen()
      tab.key_repeat(key)
      tab.key_up(key)
      expect (key, route, meanwhile, tab.screen()) == (key, route, meanwhile, before)
      expect before.contains("The Wizard is vanquished") == route.has(:finish_the_word)
      tab.close()
    }
  }
}

// During a day

test "capitals count, but shortcuts, digits and a held key's repeats don't" {
  tab = start()
  word = active_word(tab)
  tab.press("shift+{word[..1]}")
  for modifier in ["ctrl", "alt", "meta"] { tab.press("{modifier}+{word[1..2]}") }
  expect active_word(tab) == word[..1].upper_ascii() + word[1..]

  tab.key_down(word[1..2])
  for _ in 0..4 { tab.key_repeat(word[1..2]) }
  tab.key_up(word[1..2])
  type_keys(tab, "1234")
  expect active_word(tab) == word[..2].upper_ascii() + word[2..]
  expect text_of(tab, ".daylight") == "60 s"
}

test "Space does no harm when no chicken is in reach, or when it's pressed twice" {
  tab = start()
  word = active_word(tab)
  wait(3s)
  tab.press("space")
  expect active_word(tab) == word

  heroic = chase_next(tab)
  chicken = active_word(tab)
  wait(2s)
  tab.press("space")
  expect active_word(tab) == chicken and text_of(tab, ".suspended li") == heroic.hidden()
}

test "Mute doesn't keep the keys once it's been clicked" {
  tab = reach(muted_day)
  word = active_word(tab)
  tab.press("space")
  type_keys(tab, word[..1])
  expect active_word(tab) == word[..1].upper_ascii() + word[1..]
  expect tab.attribute("Mute", "aria-pressed") == "true"
}

// In the pause

test "an Escape that's held down pauses the day, and leaves it paused" {
  tab = start()
  type_keys(tab, active_word(tab)[..1])
  tab.key_down("escape")
  tab.key_repeat("escape")
  tab.key_up("escape")
  wait(5s)
  expect tab.is_visible("The hens will wait") and text_of(tab, ".daylight") == "60 s"
}

// Each leaves the focus somewhere else for the day to come back to.
const pausings: List<Route> = [[:press_escape], [:click_pause], [:click_mute, :leave_the_tab]]

test "whichever key carries on, it does no more, and the next letter counts before it comes up" {
  set_time_limit(5m)
  for pausing in pausings {
    for (key, is_shifted) in [
      ("space", false), ("space", true), ("enter", false), ("escape", false),
    ] {
      tab = reach([:face_the_wizard, :approach_a_hen])
      (word, ahead) = (active_word(tab), letters_ahead(tab))
      follow(tab, pausing)
      expect tab.is_focused("Carry on")
      muting = tab.attribute(css(".mute"), "aria-pressed")
      if is_shifted { tab.key_down("shift") }
      tab.key_down(key)
      tab.press(ahead[..1])
      tab.key_up(key)

      case = (pausing, key, is_shifted)
      typed = word[..word.size - ahead.size + 1].upper_ascii()
      expect (case, active_word(tab)) == (case, typed + ahead[1..])
      expect (case, text_of(tab, "dialog, .suspended li")) == (case, "")
      expect tab.attribute(css(".mute"), "aria-pressed") == muting
      tab.close()
    }
  }
}

test "the Space that ends a pause doesn't also chase, and the next doesn't pause again" {
  tab = start()
  broken = approach_chicken(tab)
  tab.click("Pause")
  tab.press("space")
  expect text_of(tab, ".suspended li") == ""
  tab.press("space")
  expect text_of(tab, ".suspended li") == broken.hidden()
  expect not tab.is_visible("The hens will wait")
}

// Types "pra" at the Wizard's market, which brings "accordion" in reach.
fn approach_accordion() -> BrowserTab {
  tab = start_market(address: "/?market=2027-01-10")
  type_steadily(tab, "pra")
  expect text_of(tab, ".in-reach") == "accordion"
  tab
}

test "a letter that's typed before Space comes up counts, and the word is still recalled" {
  set_time_limit(2m)
  tab = approach_accordion()
  type_steadily(tab, " accordion")
  tab.press("escape")
  expect text_of(tab, "dialog .utterance") == "pra(accordion)—"
  tab.key_down("space")
  tab.press("i")
  tab.key_up("space")
  tab.press("s")
  expect active_word(tab) == "PRAIS_______"
  type_keys(tab, "eworthy")
  expect orders_shown(tab, ".board").ends_with("recall 1 of 6")
}

test "a Space that's held carries on at once and chases nothing, but a fresh one chases" {
  set_time_limit(2m)
  tab = approach_accordion()
  tab.press("escape")
  tab.key_down("space")
  expect tab.count(css("dialog")) == 0
  for _ in 0..4 {
    wait(250ms)
    tab.key_repeat("space")
  }

  tab.key_up("space")
  expect active_word(tab) == "PRAiseworthy"
  tab.press("space")
  expect active_word(tab) == "accordion"
}

test "Space presses “Start over” or “Quests”, if the focus has been moved there" {
  set_time_limit(2m)
  tab = approach_accordion()
  tab.press("escape")
  tab.press_in("Start over", "space")
  expect active_word(tab) == "praiseworthy" and tab.count(css("dialog")) == 0
  tab.press("escape")
  tab.press_in("Quests", "space")
  expect text_of(tab, "h1") == "But First, the Chickens"
}

// At dusk, and at the ballad

test "no key of the game does anything at dusk, such as turn the sound back on" {
  tab = reach(muted_day + [:finish_the_word])
  expect_keys_to_do_nothing(tab, game_keys)
  expect tab.attribute("Mute", "aria-pressed") == "true"
}

const endings: List<Route> = [
  win,
  [:face_the_wizard, :catch_a_hen, :click_mute, :finish_the_word],
  [:face_the_wizard, :catch_a_hen, :click_pause, :click_carry_on, :finish_the_word],
  loss,
]

test "however the day ended, no key of the game disturbs the ballad, and Enter plays again" {
  set_time_limit(5m)
  for route in endings {
    tab = reach(route)
    wait_out_dusk()
    expect_keys_to_do_nothing(tab, "space")
    wait(4800ms)
    expect_keys_to_do_nothing(tab, "space e ? escape")
    expect_keys_to_do_nothing(tab, "a b c d e f g h i j k l m n o p q r s t u v w x y z")
    expect_keys_to_do_nothing(tab, "shift+e shift+space space")

    wait(6s)
    expect_keys_to_do_nothing(tab, "space")
    verdict = if route == loss { "The sun set first" } else { "The Wizard is vanquished" }
    expect text_of(tab, "h1") == verdict
    expect tab.count(css(".verse")) == 5 and not tab.is_visible("Show the whole ballad")

    tab.press("enter")
    expect text_of(tab, ".chip") == "0 eggs | 75 s"
    tab.close()
  }
}

// The day has just ended.
fn expect_ballad_to_outlast_enter(tab: BrowserTab, verdict: Str, figures: Str) {
  wait(1s)
  tab.key_down("enter")
  for _ in 0..10 {
    wait(500ms)
    tab.key_repeat("enter")
  }

  tab.key_up("enter")
  expect text_of(tab, "h1") == verdict
  tab.press("enter")
  expect text_of(tab, ".chip") == figures
  tab.close()
}

test "an Enter that's held through the dusk leaves the ballad, and a fresh one plays again" {
  set_time_limit(5m)
  expect_ballad_to_outlast_enter(reach(win), "The Wizard is vanquished", "0 eggs | 75 s")
  expect_ballad_to_outlast_enter(reach(loss), "The sun set first", "0 eggs | 75 s")

  market = start_market(address: "/?market=2027-01-09")
  type_keys(market, "undefeatable")
  expect_ballad_to_outlast_enter(market, "The Dragon is vanquished", "0 eggs | 90 s")
}

fn move_focus(tab: BrowserTab, key: Str, button: Str) {
  for _ in 0..5 {
    tab.press(key)
    if tab.is_focused(button) { return }
  }

  panic("{key} doesn't lead to {button}")
}

test "Space presses a button of the ballad that the player has moved to" {
  set_time_limit(2m)
  tab = reach(win + [:wait_for_the_ballad])
  move_focus(tab, "tab", "Copy")
  tab.press("space")
  expect (tab.copied() else "").starts_with("{text_of(tab, ".utterance")}\n\nCome hear")
  move_focus(tab, "shift+tab", "Play again")
  tab.press("space")
  expect text_of(tab, ".chip") == "0 eggs | 75 s"
}

test "an Enter that shows the whole ballad doesn't lose it, even if it's held or pressed twice" {
  set_time_limit(2m)
  tab = reach(win + [:wait_for_the_ballad])
  tab.focus("Show the whole ballad")
  tab.key_down("enter")
  tab.key_repeat("enter")
  tab.key_up("enter")
  expect_keys_to_do_nothing(tab, "enter space")
  expect tab.count(css(".verse")) == 5
}
