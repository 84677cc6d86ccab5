// What the hero has said, with each word in the color of its depth.
import ./art/hues { hue_at }
import ./rules/day { Day }
import ./rules/utterance { utterance }

pub view OneBreath(day: Day, ...p) {
  <p ...>
    for at, phrase in utterance(day) key at {
      <span style.color={hue_at(phrase.depth).color}>{phrase.text}</span>
    }
  </p>
}
