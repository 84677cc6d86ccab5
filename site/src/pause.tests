import test_tabs { BrowserTab, becomes_true, css, wait }
import ./marketgoer { clock_at, start_market, type_steadily }
import ./player {
  active_word, approach_chicken, chase_next, open_title, start, text_of, type_keys, wait_out_dusk,
}
import ./rules/market { market_on }
import ./rules/typist { play_market }
import ./rules/utterance { in_one_breath }

with test_tabs

test "a pause holds the sun, the hens and the word, and a chase can follow it" {
  tab = start()
  broken = approach_chicken(tab)
  (word, chickens) = (active_word(tab), text_of(tab, ".chickens li"))
  tab.press("escape")
  expect tab.is_visible("The hens will wait")
  type_keys(tab, broken.rest)
  wait(15s)
  tab.press("escape")
  expect not tab.is_visible("The hens will wait")
  expect (active_word(tab), text_of(tab, ".chickens li")) == (word, chickens)
  expect text_of(tab, ".daylight") == "60 s"

  tab.press("space")
  expect text_of(tab, ".suspended li") == broken.hidden()
}

// While the pause is up, all of the window outside its card is its backdrop.
fn click_backdrop(tab: BrowserTab, x: F64, y: F64) {
  card = tab.bounding_box(css("dialog"))
  tab.point_at(css("dialog"), x - card.x, y - card.y)
  tab.pointer_down()
  tab.pointer_up()
}

test "a click outside the card carries on and does nothing else, even where Mute shows through" {
  set_time_limit(2m)
  tab = start()
  type_keys(tab, active_word(tab)[..1])
  (word, mute) = (active_word(tab), tab.bounding_box("Mute"))
  for (x, y) in [(60.0, 300.0), (mute.x + mute.width / 2.0, mute.y + mute.height / 2.0)] {
    tab.press("escape")
    expect tab.is_visible("The hens will wait")
    click_backdrop(tab, x, y)
    expect not tab.is_visible("The hens will wait") and active_word(tab) == word
    expect tab.attribute("Mute", "aria-pressed") == "false"
  }

  wait(1400ms)
  expect text_of(tab, ".daylight") == "59 s"
}

test "leaving the tab pauses the day" {
  tab = start()
  type_keys(tab, active_word(tab)[..1])
  tab.hide()
  wait(5m)
  tab.show()
  wait(2s)
  tab.click("Carry on")
  expect text_of(tab, ".daylight") == "60 s"
}

// Tab takes the focus from the page's last control to the browser's own, which blurs the window.
test "a window that loses the focus pauses the day, though it's still in view" {
  tab = start()
  tab.focus("Mute")
  expect not tab.is_visible("The hens will wait")
  tab.press("tab")
  expect becomes_true(20s, () => tab.is_visible("The hens will wait"))
}

test "starting over drops the suspended words, and the keys still work" {
  tab = start()
  _ = chase_next(tab)
  tab.press("escape")
  tab.click("Start over")
  word = active_word(tab)
  type_keys(tab, word[..1])
  expect text_of(tab, ".suspended li") == ""
  expect active_word(tab) == word[..1].upper_ascii() + word[1..]
}

test "leaving the tab as the sun goes down pauses nothing, and the bard still comes" {
  tab = start()
  type_keys(tab, active_word(tab))
  tab.hide()
  tab.show()
  wait_out_dusk()
  expect text_of(tab, "h1") == "The Troll is vanquished"
  expect not tab.is_visible("The hens will wait")
}

fn line_of(tab: BrowserTab) -> Text { text_of(tab, "dialog .utterance") }

fn colors_of(tab: BrowserTab) -> List<Text> {
  List.filled_by(
    tab.count(css(".utterance span")),
    at => tab.attribute(css(".utterance span:nth-child({at + 1})"), "style") else "none",
  )
}

test "the pause shows the day so far as the ballad will, and a minute's reading costs nothing" {
  set_time_limit(3m)
  tab = start()
  (heroic, outer) = (chase_next(tab), chase_next(tab))
  inner = active_word(tab)
  type_keys(tab, inner[..2])
  wait(1s)
  before = text_of(tab, ".chip, .word, .suspended li, .chickens li")
  tab.press("escape")
  opening = "{heroic.typed}({outer.typed}("
  expect line_of(tab) == "{opening}{inner[..2]}—" and not tab.screen().contains("So will the sun")
  colors = colors_of(tab)
  expect Set.of(colors).size == 3
  wait(1m)
  tab.click("Carry on")
  expect text_of(tab, ".chip, .word, .suspended li, .chickens li") == before

  type_keys(tab, inner[2..])
  tab.press("escape")
  expect line_of(tab) == "{opening}{inner})—"
  tab.click("Carry on")
  type_keys(tab, "{outer.rest}z")
  tab.hide()
  tab.show()
  expect line_of(tab) == "{opening}{inner}){outer.rest})—"
  tab.click("Carry on")

  type_keys(tab, heroic.rest)
  wait_out_dusk()
  expect text_of(tab, ".utterance") == "{opening}{inner}){outer.rest}){heroic.rest}!"
  expect colors_of(tab)[..3] == colors
}

test "there's no line before the day's first right letter, even after starting over" {
  tab = start()
  heroic = chase_next(tab)
  tab.press("escape")
  expect line_of(tab) == "{heroic.typed}(—"
  tab.click("Start over")
  type_keys(tab, "z")
  tab.press("escape")
  expect text_of(tab, "dialog p") == "So will the sun. The Troll is used to it."

  tab.press("escape")
  first = active_word(tab)[..1]
  type_keys(tab, first)
  tab.press("escape")
  expect text_of(tab, "dialog p") == "{first}—"
}

test "the line goes on after a catch, even in the mist, and gives away no letter that's owed" {
  set_time_limit(2m)
  for quest in ["Face the Wizard", "Face the Dragon"] {
    tab = start(quest)
    heroic = chase_next(tab)
    hen = active_word(tab)
    type_keys(tab, hen)
    dots = if quest == "Face the Dragon" { heroic.typed.size - 1 } else { 0 }
    tab.press("escape")
    expect line_of(tab) == "{"•".repeat(dots)}{heroic.typed[dots..]}({hen})—"
    tab.click("Carry on")
    type_keys(tab, "{heroic.rest[..2]}?")
    tab.click("Pause")
    expect line_of(tab) == "{heroic.typed}({hen}){heroic.rest[..2]}—"
    tab.close()
  }
}

fn line_in_a_pause(tab: BrowserTab) -> Text {
  tab.press("escape")
  line = line_of(tab)
  tab.click("Carry on")
  line
}

test "the pause keeps the Dragon's mist, on a try or in practice, and the ballad lifts it"
    with Clock = clock_at("2027-01-09T12:00:00Z") {
  set_time_limit(3m)

  // It's already the 10th on the far side of the date line.
  for (zone, practice) in [("UTC", ""), ("Pacific/Kiritimati", "Practice")] {
    tab = open_title(address: "/?market=2027-01-09", browser: zone, zone: zone)
    tab.click("Market Day")
    wait(1s)
    type_steadily(tab, "un nu und ")
    expect text_of(tab, ".practice") == practice
    expect line_in_a_pause(tab) == "•n(•u(••d(—"
    type_keys(tab, "doo")
    expect line_in_a_pause(tab) == "•n(•u(••d(doo—"
    type_keys(tab, "rknob")
    tab.hide()
    tab.show()
    expect line_of(tab) == "•n(•u(••d(doorknob)—"
    tab.click("Carry on")

    for (keys, line) in [
      ("e", "•n(•u(•••(doorknob)e—"),
      ("?", "•n(•u(und(doorknob)e—"),
      ("rwear", "•n(•u(und(doorknob)erwear)—"),
    ] {
      type_keys(tab, keys)
      expect line_in_a_pause(tab) == line
    }

    type_keys(tab, "tcrackerdefeatable")
    wait_out_dusk()
    whole = "un(nu(und(doorknob)erwear)tcracker)defeatable!"
    tab.click("Copy")
    expect text_of(tab, ".utterance") == whole and (tab.copied() else "").lines().has(whole)
    tab.close()
  }
}

test "a market that's paused again and again ends just as one that never was"
    with Clock = clock_at("2027-01-10T12:00:00Z") {
  set_time_limit(5m)
  (unpaused, keys) = play_market(market_on("2027-01-10"), 4)
  tab = start_market()
  for at in 0..keys.size {
    type_steadily(tab, keys[at..at + 1])
    if at % 10 != 0 or at == keys.size - 1 { continue }
    tab.press("escape")
    expect line_of(tab).replace(")", "").replace("(", " ") == "{keys[..at + 1]}—"
    wait(2s)
    tab.press("escape")
  }

  expect text_of(tab, ".chip") == "{unpaused.eggs} eggs | {unpaused.ms_left.ceil_div(1000)} s"
  wait_out_dusk()
  expect text_of(tab, ".utterance") == in_one_breath(unpaused) and tab.count(css(".filled")) == 3
}
