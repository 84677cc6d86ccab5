// Keys for a touch screen. A phone's own keyboard would cover the picture, and finish words
// unasked.
import ./game

const rows = ["qwertyuiop", "asdfghjkl", "zxcvbnm"]

// The keys act on pointerdown, since a click is lost when two thumbs overlap.
pub view Keyboard() {
  <div class="keyboard" role="group" aria-label="Keyboard">
    for row in rows {
      <div>
        for letter in row.bytes {
          <button class="plain" tabindex="-1" on.pointerdown={game.type_letter(letter)}>
            "{Char(letter)}"
          </button>
        }
      </div>
    }
    <div>
      <button
        class="plain space"
        class.lit={game.today.chicken_in_reach() is not none}
        tabindex="-1"
        on.pointerdown={game.chase()}
      >
        "Space"
      </button>
    </div>
  </div>
}
