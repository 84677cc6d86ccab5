// Quick typists overlap their keys, and anyone may hold one down.
import test_tabs { BrowserTab, css }
import ./player { active_word, approach_chicken, start, text_of }

with test_tabs

// Each leaves the focus somewhere else for the day to come back to.
type Pausing = by_escape | by_its_button | by_leaving_after_mute

fn pause(tab: BrowserTab, pausing: Pausing) {
  match pausing {
    :by_escape => tab.press("escape")
    :by_its_button => tab.click("Pause")
    :by_leaving_after_mute => {
      tab.click("Mute")
      tab.hide()
      tab.show()
    }
  }

  expect tab.is_focused("Carry on")
}

test "whichever key carries on, it does no more, and the next letter counts before it comes up" {
  set_time_limit(5m)
  for pausing in Pausing.all {
    for (key, is_shifted) in [
      ("space", false), ("space", true), ("enter", false), ("escape", false),
    ] {
      tab = start("Face the Wizard")
      word = approach_chicken(tab, patience: 1s)
      pause(tab, pausing)
      muting = tab.attribute(css(".mute"), "aria-pressed")
      if is_shifted { tab.key_down("shift") }
      tab.key_down(key)
      tab.press(word.rest[..1])
      tab.key_up(key)

      case = "{pausing.name}, {key}, shifted: {is_shifted}"
      typed = (word.typed + word.rest[..1]).upper_ascii()
      expect (case, active_word(tab)) == (case, typed + word.rest[1..])
      expect (case, text_of(tab, "dialog, .suspended li")) == (case, "")
      expect tab.attribute(css(".mute"), "aria-pressed") == muting
      tab.close()
    }
  }
}
