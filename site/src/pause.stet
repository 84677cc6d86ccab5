import widgets/dialog
import ./game
import ./one_breath { OneBreath }
import ./order_list { OrderList }

// A keydown never leaves a dialog, so `on.key` hands it to the page.
pub view Pause(on.key: KeyEvent) {
  <dialog.Dialog aria-label="Paused" on.close={game.resume()} on.keydown={on.key(event)}>
    <h2>"The hens will wait"</h2>
    if game.today.has_begun {
      <OneBreath class="utterance" day={game.today}/>
    } else {
      <p>"So will the sun. The {game.today.quest.foe} is used to it."</p>
    }
    if game.today.market is not none {
      <div class="market">
        if game.is_practicing { <strong class="practice">"Practice"</strong> }
        <OrderList day={game.today}/>
      </div>
    }
    <div class="row">
      <button class="primary" autofocus on.click={game.resume()}>"Carry on"</button>
      <button on.click={game.play_again()}>"Start over"</button>
      <button on.click={game.go_home()}>"Quests"</button>
    </div>
  </dialog.Dialog>
}
