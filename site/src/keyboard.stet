// Keys for a touch screen. A phone's own keyboard would cover the picture, and finish words
// unasked.
import ./game

const rows = ["qwertyuiop", "asdfghjkl", "zxcvbnm"]

// Every letter has exactly one key.
claim every letter: u8 {
  rows.sum(row => row.bytes.count(key => key == letter))
    == (if letter is 'a'..='z' { 1 } else { 0 })
}

// The keys act on pointerdown, since a click is lost when two thumbs overlap.
pub view Keyboard() {
  <div class="keyboard" role="group" aria-label="Keyboard">
    for row in rows {
      <div>
        for letter in row.bytes { <Key letter={letter}/> }
      </div>
    }
    <div>
      <button
        class="plain space"
        class.lit={game.day.chicken_in_reach() is not none}
        tabindex="-1"
        on.pointerdown={game.chase()}
      >
        "Space"
      </button>
    </div>
  </div>
}

view Key(letter: u8) {
  claim before game.type_letter(typed) { typed == letter }

  <button class="plain" tabindex="-1" on.pointerdown={game.type_letter(letter)}>
    "{Char(letter)}"
  </button>
}
