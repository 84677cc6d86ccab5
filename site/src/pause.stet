import widgets/dialog
import ./game
import ./one_breath { OneBreath }
import ./order_list { OrderList }
import ./unsaved { Unsaved }

// A keydown never leaves a dialog, so `on.key` hands it to the page.
pub view Pause(on.key: KeyEvent) {
  <dialog.Dialog
    class="pause"
    aria-label="Paused"
    on.close={game.resume()}
    on.keydown={on.key(event)}
  >
    <h2>"The hens will wait"</h2>
    if game.day.has_begun {
      <div id="so-far" class="so-far" tabindex="0" role="region" aria-label="The day so far">
        <OneBreath class="utterance" day={game.day}/>
      </div>
    } else {
      <p>"So will the sun. The {game.day.quest.foe} is used to it."</p>
    }
    if game.day.market is not none {
      <div class="market">
        if game.is_practicing { <strong class="practice">"Practice"</strong> }
        <OrderList day={game.day} is_airy={true}/>
      </div>
    }
    <Unsaved place={:pause}/>
    <div class="row">
      <button
        class="primary"
        autofocus
        on.click={game.resume()}
        on.keydown={resume_on_space(event)}
      >
        "Carry on"
      </button>
      <button on.click={game.play_again()}>"Start over"</button>
      <button on.click={game.go_home()} on.keydown.tab={tab_to_line(event)}>"Quests"</button>
    </div>
  </dialog.Dialog>
}

// The browser would press the button as Space comes up, which may be after the next letter. The
// press goes no further, or the day that it has resumed would take it for a chase.
fn resume_on_space(event: KeyEvent) {
  if event.key != " " or event.repeat { return }
  event.prevent_default()
  event.stop_propagation()
  game.resume()
}

// The line comes before the buttons, so Tab would otherwise reach it by way of the browser's bars.
fn tab_to_line(event: KeyEvent) {
  if not game.day.has_begun { return }
  event.prevent_default()
  Window.focus("so-far")
}
