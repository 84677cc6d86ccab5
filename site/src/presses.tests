// Quick typists overlap their keys, and anyone may hold one down.
import test_tabs { BrowserTab, css }
import ./game { Screen }
import ./player {
  active_word, approach_chicken, open_title, start, text_of, type_keys, wait_out_dusk,
}

with test_tabs

// Each leaves the focus somewhere else for the day to come back to.
type Pausing = by_escape | by_its_button | by_leaving_after_mute

fn pause(tab: BrowserTab, pausing: Pausing) {
  match pausing {
    :by_escape => tab.press("escape")
    :by_its_button => tab.click("Pause")
    :by_leaving_after_mute => {
      tab.click("Mute")
      tab.hide()
      tab.show()
    }
  }

  expect tab.is_focused("Carry on")
}

test "whichever key carries on, it does no more, and the next letter counts before it comes up" {
  set_time_limit(5m)
  for pausing in Pausing.all {
    for (key, is_shifted) in [
      ("space", false), ("space", true), ("enter", false), ("escape", false),
    ] {
      tab = start("Face the Wizard")
      word = approach_chicken(tab, patience: 1s)
      pause(tab, pausing)
      muting = tab.attribute(css(".mute"), "aria-pressed")
      if is_shifted { tab.key_down("shift") }
      tab.key_down(key)
      tab.press(word.rest[..1])
      tab.key_up(key)

      case = "{pausing.name}, {key}, shifted: {is_shifted}"
      typed = (word.typed + word.rest[..1]).upper_ascii()
      expect (case, active_word(tab)) == (case, typed + word.rest[1..])
      expect (case, text_of(tab, "dialog, .suspended li")) == (case, "")
      expect tab.attribute(css(".mute"), "aria-pressed") == muting
      tab.close()
    }
  }
}

// Each screen, with all that can have the focus there.
const places: List<(Screen, List<Text>)> = [
  (:title, ["Face the Troll", "Market Day", "Mute"]),
  (:playing, ["Pause", "Mute"]),
  (:paused, ["Carry on", "Start over", "Quests", "The day so far"]),
  (:dusk, ["Pause", "Mute"]),
  (
    :recital,
    ["The bard’s ballad", "Verses", "Show the whole ballad", "Play again", "Quests", "Mute"],
  ),
]

fn reach(screen: Screen) -> BrowserTab {
  if screen == :title { return open_title() }
  tab = start()
  word = active_word(tab)
  type_keys(tab, if screen is :dusk | :recital { word } else { word[..1] })
  if screen == :paused { tab.press("escape") }
  if screen == :recital { wait_out_dusk() }
  tab
}

// A press may act as it goes down or as it comes up, but not at both, and never in between.
fn acts_at_most_once(tab: BrowserTab, key: Str, is_dusk: Bool) -> Bool {
  before = tab.screen()
  tab.key_down(key)
  has_acted = tab.screen() != before
  if is_dusk { wait_out_dusk() }
  held = tab.screen()
  for _ in 0..2 {
    tab.key_repeat(key)
    if tab.screen() != held { return false }
  }

  tab.key_up(key)
  tab.screen() == held or not (has_acted or is_dusk)
}

fn find_second_acts(key: Str) -> List<Text> {
  var faults = List<Text>()
  for (screen, controls) in places {
    for control in controls {
      tab = reach(screen)
      tab.focus(control)
      if not acts_at_most_once(tab, key, screen == :dusk) {
        faults.push("{screen.name}: {control}")
      }

      tab.close()
    }
  }

  faults
}

test "one press of Enter acts at most once, on any screen and wherever the focus is" {
  set_time_limit(10m)
  expect find_second_acts("enter") == []
}

test "so does one press of Space" {
  set_time_limit(10m)
  expect find_second_acts("space") == []
}

test "so does one press of Escape" {
  set_time_limit(10m)
  expect find_second_acts("escape") == []
}
