import test_tabs
import ./player { start }

expect [-5, 0, 4, 5].map(step => pitch(step).round()) == [131.0, 262.0, 440.0, 523.0]

test "muting is remembered" with test_tabs {
  tab = start()
  tab.click("Mute")
  tab.reload()
  expect tab.attribute("Mute", "aria-pressed") == "true"
}
