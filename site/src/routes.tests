// The ways from the title to each screen. Which way was taken decides where the focus is left, so
// a test of the keys tries several.
import test_tabs { BrowserTab, wait }
import ./player {
  active_word, approach_chicken, chase_next, letters_ahead, open_title, type_keys, wait_out_dusk,
}

pub type Step =
  | face_the_wizard
  | type_a_letter
  | approach_a_hen
  | catch_a_hen
  | finish_the_word
  | wait_for_sunset
  | wait_for_the_ballad
  | click_mute
  | press_escape
  | click_pause
  | click_carry_on
  | leave_the_tab

pub type Route = List<Step>

pub fn reach(route: [Step]) -> BrowserTab {
  tab = open_title()
  follow(tab, route)
  tab
}

pub fn follow(tab: BrowserTab, route: [Step]) {
  // What's left of the heroic word, which is hidden once a hen has been caught.
  var owed: Text? = none
  for step in route {
    match step {
      :face_the_wizard => tab.click("Face the Wizard")
      :type_a_letter => type_keys(tab, letters_ahead(tab)[..1])
      :approach_a_hen => _ = approach_chicken(tab, patience: 1s)
      :catch_a_hen => {
        owed = chase_next(tab).rest
        type_keys(tab, active_word(tab))
      }
      :finish_the_word => type_keys(tab, owed else letters_ahead(tab))
      :wait_for_sunset => wait(75s)
      :wait_for_the_ballad => wait_out_dusk()
      :click_mute => tab.click("Mute")
      :press_escape => tab.press("escape")
      :click_pause => tab.click("Pause")
      :click_carry_on => tab.click("Carry on")
      :leave_the_tab => {
        tab.hide()
        tab.show()
      }
    }
  }
}
