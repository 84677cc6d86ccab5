// The bar under the picture during a day.
import ./game
import ./keyboard { Keyboard }
import ./order_list { OrderList }
import ./rules/advice { advice }
import ./rules/day { reminder_ms }

pub view Controls() {
  <footer class.market={game.day.market is not none}>
    if game.day.market is none { <Help/> } else { <MarketBoard/> }
    if game.screen != :dusk { <Keyboard/> }
  </footer>
}

// The orders share the room that the help has on a quest. They stay through the dusk, since the
// day's last letter can fill one.
view MarketBoard() {
  <div class="board" class.opening={not game.day.has_begun} class.dusk={game.screen == :dusk}>
    <div class="progress" aria-live="polite">
      <OrderList day={game.day} is_brief={game.day.has_begun}/>
    </div>
    if game.screen != :dusk { <Help/> }
  </div>
}

view Help() {
  <Coach/>
  <button class="bard" disabled={not game.day.can_ask_bard()} on.click={game.ask_bard()}>
    <kbd aria-hidden="true">"?"</kbd>
    "Ask the bard (−{reminder_ms / 1000} s)"
  </button>
}

view Coach() {
  <p class="coach">
    match advice(game.day) {
      :begin => "Start typing. The sun waits for your first letter."
      :hurry(letters) => <strong>
        "Sunset is coming! {letters.with_noun("letter", "letters")} to go."
      </strong>
      :chase => <span>"A hen is in reach. "<kbd>"Space"</kbd>" chases her, or type on."</span>
      :recall => "Carry on from memory, just where you stopped."
      :start_afresh => "Type her word from its first letter, and remember the one you left."
      :watch_for_eggs => <span>
        "An egg marks a hen’s letter. Type up to it, then press "<kbd>"Space"</kbd>"."
      </span>
    }
  </p>
}
