import ./art/lettering { CanvasLettering, Lettering }
import ./art/scene { draw_scene, draw_title_scene }
import ./controls { Controls }
import ./game
import ./hud { Hud }
import ./ledger
import ./mute { MuteButton }
import ./pause { Pause }
import ./picture { Picture }
import ./recital { Recital }
import ./rules/day { Day }
import ./rules/pace { Pace }
import ./sound
import ./timekeeper
import ./title { QuestMenu, Title }

// What may be written on the canvas during a day is claimed in `draw_scene`.
claim never uses Lettering except [draw_scene, draw_title_scene]

// Letters reach the day by one way only.
claim never uses Day.type_letter except [game.type_letter]

// All sound goes by way of `tone`, which is proved to keep quiet when it's muted.
claim never uses sound.ring except [sound.tone]

// A market is given its time only in ticks.
claim never uses Day.pass_time except [Pace.pass_time, timekeeper.pass_quest_time]

// A win reaches the ledger by one way only, which leaves out practice.
claim never uses ledger.keep_win except [ledger.keep_try]

with Lettering = CanvasLettering {}

view Page() {
  <main class="light" on.keydown={press(event)}>
    <div class="stage">
      <Picture/>
      match game.screen {
        :title => <Title/>
        :playing | :paused | :dusk => <Hud/>
        :recital => <Recital/>
      }
      <MuteButton/>
    </div>
    if game.screen == :title { <QuestMenu/> }
    is_market_dusk = game.screen == :dusk and game.day.market is not none
    if game.screen is :playing | :paused or is_market_dusk { <Controls/> }
    if game.screen == :paused { <Pause on.key={press(value)}/> }
  </main>
}

type Command = letter(u8) | chase | ask_bard | pause

fn command_for(key: Str) -> Command? {
  // A key gives a letter exactly if it's that letter, small or capital.
  claim every letter: u8 {
    (result == some(Command.letter(letter)))
      == (letter is 'a'..='z' and key.size == 1 and (key[0] == letter or key[0] == letter - 32))
  }

  if key == "Escape" { return :pause }
  match key.lower_ascii().bytes {
    [' '] => :chase
    ['?'] => :ask_bard
    [letter] if letter is 'a'..='z' => :letter(letter)
    else => none
  }
}

fn press(event: KeyEvent) {
  claim Day.type_letter.calls.size <= 1
  claim before game.type_letter(letter) { command_for(event.key) == some(Command.letter(letter)) }

  if event.ctrl or event.meta or event.alt { return }
  command = command_for(event.key) else return

  // Left to the browser, Space would press a button and Escape would end a pause. A key that's held
  // down is still only one keystroke, whatever has come up since.
  if event.repeat or game.screen is :playing | :dusk { event.prevent_default() }
  if event.repeat or game.screen != :playing { return }
  match command {
    :letter(letter) => game.type_letter(letter)
    :chase => game.chase()
    :ask_bard => game.ask_bard()
    :pause => game.pause()
  }
}
