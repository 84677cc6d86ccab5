import ./words { chicken_words }

pub fn date_of(text: Str) -> Date { Date.parse(text) else panic("there's no such date") }

pub fn market_on(date: Str) -> Market { Market { date: date_of(date) } }

pub fn markets_between(first: Str, last: Str) -> List<Market> {
  date_of(first).through(date_of(last)).map(date => Market { date })
}

test "each day of the week has its foe" {
  from_saturday = markets_between("2027-01-09", "2027-01-15").map(market => market.quest())
  expect from_saturday == [:dragon, :wizard, :troll, :wizard, :dragon, :troll, :wizard]
  expect market_on("2028-02-29").quest() == :wizard
}

test "no heroic word comes twice in 30 dates, and each order differs from yesterday's" {
  markets = markets_between("1999-12-01", "2100-01-31")
  words = markets.map(market => market.heroic_word())
  for at in 29..markets.size {
    expect not words[at - 29..at].has(words[at])
    (before, now) = (markets[at - 1].orders(), markets[at].orders())
    expect before.multiplier != now.multiplier and before.villager != now.villager
    expect before.words != now.words
  }
}

test "every set of orders comes up in 2027" {
  year = markets_between("2027-01-01", "2027-12-31")
  expect Set.of(year.map(market => market.orders())).size == 4 * 6 * 5
}

test "the market's words are new, and every foe has a hen for each of their letters" {
  for word in market_words {
    expect not chicken_words.has(word)
    for quest in Quest.all {
      expect not quest.heroic_words().has(word)
      for letter in word.bytes {
        expect chicken_words.any(hen => hen[0] == letter and quest.suits(hen))
      }
    }
  }
}
