import ./game
import ./hud { Hud }
import ./picture { Picture }
import ./recital { Recital }
import ./rules/quests { Quest }

view Page() {
  <main class="light" on.keydown={press(event)}>
    <div class="stage">
      <Picture/>
      if game.screen == :playing { <Hud/> }
      if game.screen == :recital { <Recital/> }
    </div>
    <footer>
      if game.screen == :title {
        for quest in Quest.all {
          <button on.click={game.begin(quest)}>"The {quest.foe}"</button>
        }
      }
    </footer>
  </main>
}

type Command = letter(u8) | chase | ask_bard

fn command_for(key: Str) -> Command? {
  match key.lower_ascii().bytes {
    [' '] => :chase
    ['?'] => :ask_bard
    [letter] if letter is 'a'..='z' => :letter(letter)
    else => none
  }
}

fn press(event: KeyEvent) {
  if game.screen != :playing or event.ctrl or event.meta or event.alt { return }
  command = command_for(event.key) else return
  event.prevent_default()

  // A key that's held down is still only one keystroke.
  if event.repeat { return }
  match command {
    :letter(letter) => game.type_letter(letter)
    :chase => game.chase()
    :ask_bard => game.ask_bard()
  }
}
