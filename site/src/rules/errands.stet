// The words that the hero has begun and not yet finished.

// Every word can be typed with the letter keys alone.
pub type Word = Text where it.size >= 2 and it.bytes.all(letter => letter is 'a'..='z')

// A word, and how many of its letters have been typed.
pub data Errand { word: Word, typed: Int = 0 } where 0 <= typed < word.size

pub fn Errand.next_letter(self) -> u8 { @word[@typed] }

pub fn Errand.letters_left(self) -> Int { @word.size - @typed }

// The letters at which this word could still be interrupted. The last one is left out, since typing
// it ends the word.
pub fn Errand.openings(self) -> [u8] { @word.bytes[@typed..@word.size - 1] }

pub type Stroke = missed | advanced | finished

// The heroic word is at the bottom of the stack, and the active word is on top. Those in between
// are suspended, and other files can only reach them by finishing the words above.
pub type Errands { pub readonly stack: List<Errand> }

pub fn Errands.new(heroic_word: Word) -> Errands {
  claim result.stack == [Errand { word: heroic_word, typed: 0 }]

  Errands { stack: [Errand { word: heroic_word }] }
}

pub fn Errands.active(self) -> Errand? { @stack.last() }

// How many words are suspended, which is 0 while the hero is on the heroic word.
pub fn Errands.depth(self) -> Int {
  claim result == (if @stack.is_empty() { 0 } else { @stack.size - 1 })

  max(@stack.size - 1, 0)
}

pub fn Errands.letters_left(self) -> Int { @stack.sum(errand => errand.letters_left()) }

// The letters of the active word from which a chase could still start. A hen's last letter is one
// of them, since the word under hers is there to be suspended again.
pub fn Errands.chances(self) -> [u8] {
  require not @stack.is_empty()

  active = @stack[@depth()]
  if @depth() == 0 { active.openings() } else { active.word.bytes[active.typed..] }
}

// Suspends the active word where it is, and starts another from its first letter.
pub fn Errands.interrupt(edit self, word: Word) {
  claim @stack == old @stack + [Errand { word, typed: 0 }]

  @stack.push(Errand { word })
}

pub fn Errands.type_letter(edit self, letter: u8) -> Stroke {
  require not @stack.is_empty()
  spec top = old @stack.size - 1
  spec before = old @stack[top]
  claim (result == :missed) == (letter != before.word[before.typed])
  claim match result {
    :missed => identical(self, old self)
    :advanced => @stack.size == top + 1
      and @stack[top].word == before.word
      and @stack[top].typed == before.typed + 1
    :finished => @stack.size == top and before.typed == before.word.size - 1
  }

  // No suspended word moves or changes places, not even the one that this letter resumes.
  claim @stack[..top] == old @stack[..top]

  // One keystroke is never worth more than one letter, over all the words together.
  claim @letters_left() == old @letters_left() - (if result == :missed { 0 } else { 1 })

  last = @stack.size - 1
  if letter != @stack[last].next_letter() { return :missed }
  if @stack[last].letters_left() == 1 {
    _ = @stack.pop()
    return :finished
  }

  @stack[last].typed += 1
  :advanced
}
