import test_tabs { BrowserTab, css, wait }
import ./art/meadow { runner_place }
import ./art/stage { Stage }
import ./marketgoer { clock_at, orders_shown, start_market, type_steadily, winning_keys }
import ./player { active_word, approach_chicken, chase_next, start, text_of, type_keys }
import ./rules/errands { Word }
import ./rules/villagers { owner_of }

// This date's orders are ×4, the baker's hens and five words.
with test_tabs, Clock = clock_at("2027-07-01T12:00:00Z")

fn is_bakers(word: Str) -> Bool {
  owner_of(Word.of(word) else panic("that's not a word")) == :baker
}

fn written(deep: Int, ribboned: Int, recalled: Int) -> Text {
  "Catch a hen at ×4 or more {deep} of 1"
    + " | Catch three of the baker’s ribboned hens {ribboned} of 3"
    + " | Recall 5 words, with no stumble or help {recalled} of 5"
}

fn brief(deep: Int, ribboned: Int, recalled: Int) -> Text {
  "×4 hen {deep} of 1 | baker {ribboned} of 3 | recall {recalled} of 5"
}

test "the orders are written out at the start and in a pause, and move as words are finished" {
  set_time_limit(2m)
  tab = start_market()
  type_keys(tab, "z")
  expect orders_shown(tab, "footer") == written(0, 0, 0)

  (heroic, outer, middle) = (chase_next(tab), chase_next(tab), chase_next(tab))
  hens = [active_word(tab), middle.typed + middle.rest, outer.typed + outer.rest]
  last = hens[0].size - 1
  type_keys(tab, hens[0][..last])
  expect orders_shown(tab, "footer") == brief(0, 0, 0) and text_of(tab, ".filled") == ""
  type_keys(tab, hens[0][last..])
  expect orders_shown(tab, "footer") == brief(1, hens[..1].count(is_bakers), 0)
  expect text_of(tab, ".filled") == "×4 hen 1 of 1"
  expect text_of(tab, ".eggs") == "{4 * hens[0].size} eggs"

  type_keys(tab, middle.rest + outer.rest)
  tab.press("escape")
  expect orders_shown(tab, "dialog") == written(1, hens.count(is_bakers), 2)
  tab.press("escape")

  // The heroic word counts too, and that shows at dusk.
  type_keys(tab, heroic.rest)
  wait(1s)
  expect orders_shown(tab, "footer") == brief(1, hens.count(is_bakers), 3)
}

test "the typist's keys fill all three orders on the page too, and starting over empties them" {
  set_time_limit(3m)
  tab = start_market()
  keys = winning_keys("2027-07-01")
  type_steadily(tab, keys[..keys.size - 1])
  expect orders_shown(tab, "footer") == brief(1, 3, 5) and tab.count(css(".filled")) == 3
  tab.press("escape")
  tab.click("Start over")
  expect orders_shown(tab, "footer") == written(0, 0, 0)
}

test "a quest has no orders" {
  tab = start()
  tab.press("escape")
  expect tab.count(css(".orders")) == 0
}

// Looks along each lane, at the height of a bow, for its pink.
fn count_ribbons(tab: BrowserTab) -> Int {
  box = tab.bounding_box(css("canvas"))
  stage = Stage(box.width, box.height)
  [0, 1, 2].count(lane => {
    (_, feet) = runner_place(stage, lane, 0.5)
    List
      .filled_by(
        160,
        step => tab.color_at(css("canvas"), 4.0 * F64(step), (feet - 46.0) * stage.scale),
      )
      .any(color => color.r > 240 and color.g < 90 and color.b > 140)
  })
}

test "the baker's hens wear a ribbon as they run, and no others do" {
  set_time_limit(3m)
  tab = start_market()
  var counts = Set<Int>()
  for _ in 0..4 {
    _ = approach_chicken(tab)
    ribboned = tab.texts(css(".chickens li")).filter(is_bakers)
    expect count_ribbons(tab) == ribboned.size
    expect tab.texts(css(".chickens [aria-description]")) == ribboned
    counts.add(ribboned.size)
    tab.press("space")
  }

  expect counts.has(0) and counts.size > 1
}
