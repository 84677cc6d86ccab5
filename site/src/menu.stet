// The choice that's shown on the title.
import ./calendar
import ./rules/day { Day }
import ./rules/market { Market }
import ./rules/quests { Quest }

pub type Choice = quest(Quest) | market

pub var choice = if calendar.link == :absent { Choice.quest(:troll) } else { Choice.market }

// The choice's foe and country are drawn behind the title, as a day that's never played.
pub live backdrop = dawn_of(@choice, calendar.offered)

pub fn choose(chosen: Choice) { @choice = chosen }

// The choice that leads to a day like this one.
pub fn choice_for(day: Day) -> Choice {
  if day.market is none { :quest(day.quest) } else { :market }
}

fn dawn_of(chosen: Choice, market: Market) -> Day {
  claim not result.is_over()

  match chosen {
    :quest(quest) => Day(quest, 0)
    :market => Day.at_market(market)
  }
}
