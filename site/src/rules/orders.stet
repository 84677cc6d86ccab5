// How far a day at the market has got with the villagers' orders, and the rosettes that it earns.
import ./day { Day, multiplier }
import ./errands { Word }
import ./market { Orders }
import ./villagers { owner_of }

pub type Order = deep_catch | ribboned_hens | recall

pub fn Order.goal(self, orders: Orders) -> Int {
  match self {
    :deep_catch => 1
    :ribboned_hens => 3
    :recall => orders.words
  }
}

// This stops at the goal.
pub fn Order.progress(self, orders: Orders, day: Day) -> Int {
  claim (result == @goal(orders)) == is_filled(self, orders, day)

  done = match self {
    :deep_catch => day.deeds.count(deed => {
      deed is :caught(_, _, depth) and multiplier(depth) >= orders.multiplier
    })
    :ribboned_hens => day.deeds.count(deed => {
      deed is :caught(word, _, _) and owner_of(word) == orders.villager
    })
    :recall => recalled_words(day)
  }

  min(done, @goal(orders))
}

spec fn is_filled(order: Order, orders: Orders, day: Day) -> Bool {
  match order {
    :deep_catch => any deed in day.deeds {
      deed is :caught(_, _, depth) and depth + 1 >= orders.multiplier
    }
    :ribboned_hens => day.deeds.count(deed => {
      deed is :caught(word, _, _) and owner_of(word) == orders.villager
    }) >= 3
    :recall => recalled_words(day) >= orders.words
  }
}

// A word is on trial from when it first resumes. After that, one slip while it's active spoils it.
type Memory = untried | sound | spoiled

pub fn recalled_words(day: Day) -> Int {
  var active = Memory.untried, suspended = List<Memory>(), recalled = 0
  for deed in day.deeds {
    match deed {
      :chased(_, _, _) => suspended.push(replace(edit active, :untried))
      :caught(_, _, _) => {
        if active == :sound { recalled += 1 }
        active = suspended.pop() else panic("a hen was caught without a chase")
        if active == :untried { active = :sound }
      }
      :stumbled | :forgot(_) => if active == :sound { active = :spoiled }
    }
  }

  // The heroic word's last letter is no deed.
  if day.is_won() and active == :sound { recalled + 1 } else { recalled }
}

pub fn filled_orders(day: Day) -> List<Order> {
  market = day.market else return []
  orders = market.orders()
  Order.all.filter(order => order.progress(orders, day) == order.goal(orders))
}

// The orders that have earned a rosette.
pub fn rosettes(day: Day) -> List<Order> {
  claim every order: Order {
    is_earned = day.errands.stack.is_empty()
      and day.market is some(market)
      and is_filled(order, market.orders(), day)
    result.count(other => other == order) == (if is_earned { 1 } else { 0 })
  }

  claim result.size <= 3

  if day.is_won() { filled_orders(day) } else { [] }
}

pub fn wears_ribbon(word: Word, day: Day) -> Bool {
  day.market is some(market) and owner_of(word) == market.orders().villager
}
