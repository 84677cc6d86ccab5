import ./game
import ./hud { Hud }
import ./picture { Picture }
import ./rules/quests { Quest }

view Page() {
  <main on.keydown={press(event)}>
    <div class="stage">
      <Picture/>
      if game.screen == :playing { <Hud/> }
    </div>
    <footer>
      if game.screen == :title {
        for quest in Quest.all {
          <button on.click={game.begin(quest)}>"The {quest.foe}"</button>
        }
      }
    </footer>
  </main>
}

fn press(event: KeyEvent) {
  if game.screen != :playing or event.ctrl or event.meta or event.alt { return }
  [letter] = event.key.lower_ascii().bytes else return
  if letter is not 'a'..='z' { return }
  event.prevent_default()

  // A key that's held down is still only one keystroke.
  if not event.repeat { game.type_letter(letter) }
}
