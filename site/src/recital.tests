import test_tabs { BrowserTab, css, wait }
import ./player {
  active_word, chase_next, couplet_gap, open_title, start, text_of, type_keys, wait_out_dusk,
  win_nested,
}

with test_tabs

test "a day that's won ends with its figures, and a ballad of its digressions" {
  set_time_limit(2m)
  tab = start()
  heroic = chase_next(tab)
  outer = chase_next(tab)
  inner = active_word(tab)
  type_keys(tab, inner + outer.rest + heroic.rest)
  wait_out_dusk()

  eggs = 3 * inner.size + 2 * (outer.typed + outer.rest).size + (heroic.typed + heroic.rest).size
  said = "{heroic.typed}({outer.typed}({inner}){outer.rest}){heroic.rest}!"
  expect text_of(tab, "h1") == "The Troll is vanquished"
  expect text_of(tab, ".tally li") == "{eggs} eggs | 2 hens caught | Deepest catch ×3"
  expect text_of(tab, ".utterance") == said

  expect tab.count(css(".verse")) == 1
  wait(couplet_gap - 400ms)
  expect tab.count(css(".verse")) == 1
  wait(400ms)
  expect tab.count(css(".verse")) == 2
  tab.click("Show the whole ballad")
  wait(6s)
  verses = tab.texts(css(".verse"))
  expect verses.size == 6
  expect verses[1].starts_with("“{heroic.typed}—”") and verses[2].starts_with("At “{outer.typed}—”")

  tab.click("Copy")
  copied = tab.copied() else ""
  expect copied.starts_with("{said}\n\nCome hear") and copied.ends_with("politely, fell.")
}

test "at sunset the fox gets the eggs, and late keys do nothing" {
  set_time_limit(2m)
  tab = start()
  heroic = chase_next(tab)
  chicken = active_word(tab)
  type_keys(tab, chicken)
  wait(61s)
  type_keys(tab, heroic.rest)
  tab.press("space")
  wait_out_dusk()
  expect text_of(tab, "h1") == "The sun set first"
  expect text_of(tab, ".basket") == "{2 * chicken.size} eggs lost to the fox"
  expect text_of(tab, ".utterance") == "{heroic.typed}({chicken})—"
  tab.click("Quests")
  expect text_of(tab, ".best") == "Not yet won | Not yet won | Not yet won"
}

test "Enter plays the same quest again, from scratch" {
  tab = start("Face the Wizard")
  type_keys(tab, active_word(tab))
  wait_out_dusk()
  expect text_of(tab, ".tally li").ends_with("0 hens caught")
  tab.press("enter")
  expect text_of(tab, ".chip") == "0 eggs | 75 s"
  word = active_word(tab)
  type_keys(tab, word[..1])
  expect active_word(tab) == word[..1].upper_ascii() + word[1..]
}

test "the best basket outlasts a worse day and a reload, and belongs to its own quest" {
  set_time_limit(2m)
  tab = start("Face the Wizard")
  heroic = chase_next(tab)
  chicken = active_word(tab)
  type_keys(tab, chicken + heroic.rest)
  wait_out_dusk()
  best = 2 * chicken.size + (heroic.typed + heroic.rest).size
  expect text_of(tab, ".standing") == "A new best! The next star takes 200 eggs."
  expect tab.name_of(css(".stars")) == "1 of 3 stars"

  tab.click("Play again")
  type_keys(tab, active_word(tab))
  wait_out_dusk()
  expect text_of(tab, ".standing") == "Your best is {best}. The next star takes 200 eggs."
  tab.reload()
  expect text_of(tab, ".best") == "Not yet won | Best: {best} eggs | Not yet won"
}

test "two tabs that finish together keep each other's bests" {
  set_time_limit(2m)
  (troll, wizard) = (start("Face the Troll"), start("Face the Wizard"))
  (short, long) = (active_word(troll), active_word(wizard))
  type_keys(wizard, long[..long.size - 1])
  type_keys(troll, short)
  type_keys(wizard, long[long.size - 1..])
  troll.reload()
  expect text_of(troll, ".best") == "Best: {short.size} eggs | Best: {long.size} eggs | Not yet won"
}

test "a win is still sung when there's no room to save it" {
  tab = start()
  word = active_word(tab)
  tab.set_storage_full(true)
  type_keys(tab, word)
  wait_out_dusk()
  expect text_of(tab, "h1") == "The Troll is vanquished"
  expect text_of(tab, ".basket") == "{word.size} eggs"
  expect text_of(tab, ".standing") == "A new best! The next star takes 120 eggs."
}

test "a long ballad can be left for a new day, whose own ballad starts from the top" {
  set_time_limit(2m)
  tab = start()
  heroic = chase_next(tab)
  type_keys(tab, active_word(tab) + heroic.rest)
  wait_out_dusk()
  tab.click("Show the whole ballad")
  expect tab.count(css(".verse")) == 5
  tab.click("Play again")
  type_keys(tab, active_word(tab))
  wait_out_dusk()
  expect tab.count(css(".verse")) == 1
}

test "the verdict's stars go by the quest's own goals" {
  set_time_limit(2m)
  tab = start("Face the Dragon")
  var owed = ""
  for _ in 0..4 { owed = chase_next(tab).rest + owed }
  type_keys(tab, active_word(tab) + owed)
  wait_out_dusk()

  // This many eggs would be worth two stars from the Troll.
  eggs = text_of(tab, ".basket").cut(' ').0.to_int() else panic("the basket has no number")
  expect 120 <= eggs < 300 and tab.name_of(css(".stars")) == "1 of 3 stars"
}

test "a best that has all three stars leaves no next star to tell of" {
  tab = open_title()
  tab.store(:local, "records", `{"eggs": {"troll": 400}}`)
  tab.click("Face the Troll")
  _ = win_nested(tab, 0)
  expect tab.name_of(css(".stars")) == "1 of 3 stars"
  expect text_of(tab, ".standing") == "Your best is 400."
}

test "Copy reads “Copied” for two seconds" {
  tab = start()
  _ = win_nested(tab, 0)
  tab.click("Copy")
  for (time, label) in [(0ms, "Copied"), (1950ms, "Copied"), (100ms, "Copy")] {
    wait(time)
    expect text_of(tab, "footer button") == "Play again | Quests | {label}"
  }
}

fn border_color(tab: BrowserTab, verse: Int) -> Text {
  style = tab.attribute(css(".verse:nth-of-type({verse + 2})"), "style") else panic("it's unstyled")
  style.cut_text("border-color").1 else panic("it has no color")
}

// The opening couplet is the heroic word's, and the next nine are the chases'.
test "six chases' couplets are each set further in, and then their colors come round again" {
  set_time_limit(3m)
  tab = start("Face the Wizard")
  _ = win_nested(tab, 9)
  tab.click("Show the whole ballad")
  edges = tab.bounding_boxes(css(".verse")).map(box => box.x)
  for depth in 1..=6 { expect edges[depth] > edges[depth - 1] }
  for depth in 7..=9 { expect edges[depth] == edges[6] }

  colors = List.filled_by(10, verse => border_color(tab, verse))
  expect colors[0].contains("rgb(185, 52, 37)")
  expect Set.of(colors[..7]).size == 7 and colors[7..] == colors[1..4]
}
