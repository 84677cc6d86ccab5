// What the foe says while being kept waiting.
import ./day { Day }

const impatience: List<Literal> = [
  "Is that… a chicken?",
  "Another one?",
  "I’m still here.",
  "I had plans, you know.",
  "Shall I come back?",
  "I was feared, once.",
  "Fine. I’ll knit.",
  "Ooh, get that one!",
]

// A Literal is written in the source, so no taunt can give a word away.
pub fn taunt(day: Day) -> Literal {
  depth = day.errands.depth()
  if depth > 0 { return impatience[min(depth, impatience.size) - 1] }
  if not day.chased_words().is_empty() { return "You were saying?" }
  match day.quest {
    :troll => "Speak, tin can!"
    :wizard => "Spell it, if you dare!"
    :dragon => "Any last word?"
  }
}
