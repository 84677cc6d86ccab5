// The best basket that has been brought home from each quest, and the stars that it's worth.
import json { Json }
import ./day { Day }
import ./quests { Quest }

// A basket counts only if every word was finished before sunset.
pub fn score(day: Day) -> Int {
  claim result == (if day.errands.stack.is_empty() { day.eggs } else { 0 })

  if day.is_won() { day.eggs } else { 0 }
}

// The keys are the quests' names.
pub data Records { eggs: Map<Text, Int> = Map() }
Records is Json

pub fn Records.best(self, quest: Quest) -> Int { @eggs.get(quest.name) else 0 }

// Returns whether this is a new best.
pub fn Records.add(edit self, quest: Quest, eggs: Int) -> Bool {
  claim result == (eggs > old @best(quest))
  claim @best(quest) == max(eggs, old @best(quest))
  claim every other: Quest { other == quest or @best(other) == old @best(other) }

  if eggs <= @best(quest) { return false }
  @eggs[quest.name] = eggs
  true
}

// The eggs that each star takes. Any win is worth the first.
table star_goals(quest: Quest) -> [Int; 3] {
  :troll  => [1, 120, 400]
  :wizard => [1, 200, 600]
  :dragon => [1, 300, 800]
}

pub fn stars(quest: Quest, eggs: Int) -> Int { star_goals(quest).count(goal => eggs >= goal) }

pub fn next_star(quest: Quest, eggs: Int) -> Int? {
  star_goals(quest).first_where(goal => eggs < goal)
}
