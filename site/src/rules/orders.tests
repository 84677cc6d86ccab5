import ./ballad { compose }
import ./day { magnanimous_day, play }
import ./market { market_on }

// This date has the Troll and "unimpeachable". Its orders are ×4, the baker's hens and five words.
pub fn bakers_day() -> Day {
  market = market_on("2027-07-01")
  expect market.orders() == Orders { multiplier: 4, villager: :baker, words: 5 }
  Day.at_market(market)
}

fn tally(day: Day) -> List<Int> {
  market = day.market else panic("it's not Market Day")
  Order.all.map(order => order.progress(market.orders(), day))
}

fn rosette_lines(day: Day) -> List<Text> {
  compose(day).map(couplet => couplet.first).filter(line => line.contains("rosette"))
}

fn three_deep() -> Day {
  hens: List<Word> = ["icing", "cider", "duvet"]
  expect hens.map(owner_of).count(owner => owner == :baker) == 2
  var day = bakers_day()
  play(edit day, "uni(ic(cid(duve", hens)
  day
}

test "orders move at a catch, pay no eggs, and earn their rosettes with the win" {
  var day = three_deep()
  expect tally(day) == [0, 0, 0]
  play(edit day, "t)")
  expect tally(day) == [1, 1, 0] and filled_orders(day) == [:deep_catch]
  play(edit day, "er)ing)mpeachabl")
  expect tally(day) == [1, 2, 2] and rosettes(day) == []
  play(edit day, "e")
  expect tally(day) == [1, 2, 3] and rosettes(day) == [:deep_catch]
  expect rosette_lines(day) == ["A rosette for a hen at ×4 or more,"]
  expect day.eggs == 4 * 5 + 3 * 5 + 2 * 5 + 13
}

test "a filled order earns nothing if the sun sets on the last letter" {
  var day = three_deep()
  play(edit day, "t)er)ing)mpeachabl")
  day.pass_time(60_000)
  expect day.errands.letters_left() == 1 and filled_orders(day) == [:deep_catch]
  expect rosettes(day) == [] and rosette_lines(day) == []
}

test "a catch at ×3 doesn't fill an order for ×4" {
  var day = bakers_day()
  play(edit day, "un(ne(elbow)st)impeachable", ["nest", "elbow"])
  expect day.is_won() and tally(day)[0] == 0 and rosettes(day) == []
}

test "the three quests have no orders" {
  var day = magnanimous_day()
  play(edit day, "mag(goos(sco(otter)ne)e)nanimous", ["goose", "scone", "otter"])
  expect day.is_won() and filled_orders(day) == [] and rosette_lines(day) == []
}

// In these scripts, a "z" is a stumble.
fn recalled_after(script: Str, hens: [Word]) -> Int {
  var day = magnanimous_day()
  play(edit day, script, hens)
  recalled_words(day)
}

test "a stumble before a word first resumes, or in another word, doesn't spoil it" {
  expect recalled_after("mag(gozos(sczone)e)", ["goose", "scone"]) == 1
  expect recalled_after("mzag(goose)n(nezst)animous", ["goose", "nest"]) == 1
}

test "a stumble after a word resumes spoils it for good" {
  expect recalled_after("mag(go(otter)zos(scone)e)", ["goose", "otter", "scone"]) == 0
  expect recalled_after("mag(go(otter)zos(scone)e)nanimous", ["goose", "otter", "scone"]) == 1
  expect recalled_after("mag(goose)nanimouzs", ["goose"]) == 0
}

test "a word for which the bard was asked isn't recalled, but the one under it can be" {
  var day = magnanimous_day()
  play(edit day, "mag(go(otter)", ["goose", "otter"])
  expect day.ask_bard()
  play(edit day, "os(scone)e)", ["scone"])
  expect recalled_words(day) == 0
  play(edit day, "nanimous")
  expect recalled_words(day) == 1
}

test "a word counts once however often it's suspended, and not at all if it never is" {
  expect recalled_after("mag(go(otter)o(onion)s(scone)e)", ["goose", "otter", "onion", "scone"])
    == 1
  expect recalled_after("mag(goose)(elbow)nanimous", ["goose", "elbow"]) == 1
  expect recalled_after("magnanimous", []) == 0
}
