// Whose chicken is whose.
import ./errands { Word }

pub type Villager = baker | miller | vicar | widow | blacksmith | mayor

// A word always has the same owner, so the banner, the feathers and the ballad agree.
pub fn owner_of(word: Word) -> Villager {
  Villager.all[word.bytes.sum(letter => Int(letter)) % Villager.all.size]
}
