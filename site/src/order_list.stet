// The villagers' orders, and how far each has got.
import ./rules/day { Day }
import ./rules/market { Orders }
import ./rules/orders { Order }

// Brief orders fit on one line, for when the words need the room. Airy ones spread out if they can.
pub view OrderList(day: Day, is_brief: Bool = false, is_airy: Bool = false) {
  orders = day.market?.orders() else return

  <ul class="orders" class.brief={is_brief} class.airy={is_airy} aria-label="Orders">
    for order in Order.all {
      (done, goal) = (order.progress(orders, day), order.goal(orders))
      <li class.filled={done == goal}>
        <span>"{if is_brief { label(order, orders) } else { wording(order, orders) }} "</span>
        <b>"{done} of {goal}"</b>
      </li>
    }
  </ul>
}

fn wording(order: Order, orders: Orders) -> Text {
  match order {
    :deep_catch => "Catch a hen at ×{orders.multiplier} or more"
    :ribboned_hens => "Catch three of the {orders.villager.name}’s ribboned hens"
    :recall => "Recall {orders.words} words, with no stumble or help"
  }
}

fn label(order: Order, orders: Orders) -> Text {
  match order {
    :deep_catch => "×{orders.multiplier} hen"
    :ribboned_hens => orders.villager.name
    :recall => "recall"
  }
}
