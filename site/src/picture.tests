import test_tabs { BrowserTab, TestColor, css, open_tab, wait }
import ./art/banner { banner_y, tile_place }
import ./art/meadow { runner_place }
import ./art/sky { sun_place }
import ./art/stage { Stage }
import ./player { active_word, approach_chicken, chase_next, start, type_keys }

with test_tabs

fn stage_of(tab: BrowserTab) -> Stage {
  box = tab.bounding_box(css("canvas"))
  Stage(box.width, box.height)
}

// The color at a point that's given in the stage's units.
fn color_on_stage(tab: BrowserTab, x: F64, y: F64) -> TestColor {
  scale = stage_of(tab).scale
  tab.color_at(css("canvas"), x * scale, y * scale)
}

fn rgb_on_stage(tab: BrowserTab, x: F64, y: F64) -> (Int, Int, Int) {
  color = color_on_stage(tab, x, y)
  (color.r, color.g, color.b)
}

test "the sun is low in the east until the day begins" {
  tab = start()
  wait(5s)
  (x, y) = sun_place(stage_of(tab), 0.0)
  sun = color_on_stage(tab, x, y)
  expect x < 100.0 and sun.r > 250 and sun.b < 170
}

// The color near the top of a tile, which is clear of its letter.
fn tile_color(tab: BrowserTab, at: Int) -> (Int, Int, Int) {
  stage = stage_of(tab)
  (x, y) = tile_place(stage, at, active_word(tab).char_count())
  rgb_on_stage(tab, stage.middle() + x, banner_y(stage) + y - 25.0)
}

const red = (0xb9, 0x34, 0x25)
const gold = (0xff, 0xc9, 0x3c)
const parchment = (0xff, 0xf6, 0xdf)

test "the banner fills in the letters that are typed, and lights up the next" {
  tab = start()
  type_keys(tab, active_word(tab)[..2])
  wait(1s)
  expect [0, 1, 2, 3].map(at => tile_color(tab, at)) == [red, red, gold, parchment]
}

test "halfway through the day the sun is high, and has left the east" {
  tab = start()
  type_keys(tab, active_word(tab)[..1])
  wait(30s)
  stage = stage_of(tab)
  (dawn_x, dawn_y) = sun_place(stage, 0.0)
  expect color_on_stage(tab, stage.width * 0.4, 68.0).b < 170
  expect color_on_stage(tab, dawn_x, dawn_y).b > 200
}

// Whether any ink shows on a line through the middle of a tile.
fn has_writing(tab: BrowserTab, at: Int) -> Bool {
  stage = stage_of(tab)
  (x, y) = tile_place(stage, at, active_word(tab).size)
  [-12.0, -9.0, -6.0, -3.0, 0.0, 3.0, 6.0, 9.0].any(offset => {
    color_on_stage(tab, stage.middle() + x + offset, banner_y(stage) + y + 4.0).r < 120
  })
}

test "the banner has no writing where a resumed word's letters were" {
  tab = start()
  last = active_word(tab).size - 1
  wait(400ms)
  expect has_writing(tab, last)
  _ = chase_next(tab)
  type_keys(tab, active_word(tab))
  wait(1s)
  expect not has_writing(tab, last)
}

// Looks along each lane for a stretch of gold cloth, which a neighbor's glow may have paled.
fn count_lit_pennants(tab: BrowserTab) -> Int {
  stage = stage_of(tab)
  [0, 1, 2].count(lane => {
    (_, y) = runner_place(stage, lane, 0.5)
    colors = List.filled_by(80, step => {
      tab.color_at(css("canvas"), stage.scale * 14.0 * F64(step), stage.scale * (y - 14.0))
    })

    colors.count(color => color.r > 250 and color.g < 228 and color.b < 140) >= 4
  })
}

test "only the pennant of the chicken that can be chased turns gold" {
  set_time_limit(2m)
  tab = start()
  wait(2s)
  expect count_lit_pennants(tab) == 0
  _ = approach_chicken(tab)
  wait(200ms)
  expect tab.count(css(".chickens li")) == 3 and count_lit_pennants(tab) == 1
}

test "a wrong letter is pointed out for a moment, under the banner" {
  tab = start()
  stage = stage_of(tab)
  (x, y) = (stage.middle() - 40.0, banner_y(stage) + 81.0)
  type_keys(tab, "z")
  wait(200ms)
  expect color_on_stage(tab, x, y).g < 90
  wait(2s)
  expect color_on_stage(tab, x, y).g > 150
}

// Where there are posts, which are redder than the grass, along the first stretch of the fence.
fn fence(tab: BrowserTab) -> List<Bool> {
  stage = stage_of(tab)
  List
    .filled_by(14, step => color_on_stage(tab, 5.0 * F64(step), stage.road() - 26.0))
    .map(color => color.r > color.g)
}

test "the roadside slides as the hero runs, unless less motion was asked for" {
  set_time_limit(2m)
  for is_reduced in [false, true] {
    tab = open_tab("/")
    tab.set_frame_rate(5)
    tab.set_reduced_motion(is_reduced)
    tab.click("Face the Troll")
    wait(400ms)
    before = fence(tab)
    type_keys(tab, active_word(tab)[..1])
    wait(1s)
    expect (fence(tab) == before) == is_reduced
    tab.close()
  }
}

test "an egg sits under just those letters that a hen is waiting for" {
  tab = start()
  wait(3s)
  (stage, word) = (stage_of(tab), active_word(tab))
  initials = tab.texts(css(".chickens li")).map(chicken => chicken[0])
  expect initials.size == 3
  for at, letter in word.bytes {
    (x, y) = tile_place(stage, at, word.size)
    is_marked = rgb_on_stage(tab, stage.middle() + x, banner_y(stage) + y + 48.0) == gold
    expect is_marked == (at < word.size - 1 and initials.has(letter))
  }
}

test "the suspended words are piled behind the banner, with the latest in front" {
  tab = start()
  _ = chase_next(tab)
  _ = chase_next(tab)
  wait(1s)
  stage = stage_of(tab)
  cards = [75.0, 101.0, 127.0].map(
    rise => rgb_on_stage(tab, stage.middle() - 120.0, banner_y(stage) - rise)
  )
  teal = (0x0f, 0x76, 0x72)
  expect cards[0] == teal and cards[1] == red and cards[2].2 > 200
}
