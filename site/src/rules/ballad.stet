// The bard's account of a day that's over.
import ./day { Day }
import ./errands { Errand, Word }
import ./villagers { owner_of }

// `depth` is that of the digression that it tells of, or 0 for the quest itself.
pub data Couplet { first: Text, second: Text, depth: Int = 0 }

pub fn compose(day: Day) -> List<Couplet> {
  opening = Couplet {
    first: "Come hear how our hero rode out with the sun,",
    second: "with a word for the {day.quest.foe}. And only the one.",
  }

  [opening] + digressions(day) + [about_stumbles(day), ending(day)]
}

fn digressions(day: Day) -> List<Couplet> {
  var couplets = List<Couplet>(), chases = 0, basket = List<Text>()
  deeds = day.deeds.filter(deed => deed != :stumbled)
  for at, deed in deeds {
    match deed {
      :chased(word, suspended, depth) => {
        couplets.push(about_chase(word, suspended, depth, chases))
        chases += 1
      }
      :caught(word, resumed, depth) => {
        // Hens that are caught one after another share a couplet.
        basket.push(name(word))
        if deeds.get(at + 1) is some(:caught(_, _, _)) { continue }
        couplets.push(about_catch(basket, resumed, depth - 1, chases))
        basket.clear()
      }
      :forgot(word) => {
        depth = couplets.last()?.depth else panic("a word was forgotten before any chase")
        couplets.push(about_reminder(word, depth))
      }
      :stumbled => continue
    }
  }

  if chases > 0 { return couplets }
  [
    Couplet {
      first: "Not one single chicken was chased on the way.",
      second: "It’s the dullest affair that I’ve sung of all day.",
    },
  ]
}

fn about_chase(word: Word, suspended: Errand, depth: Int, turn: Int) -> Couplet {
  (said, hen, owner) = (broken_off(suspended), name(word), owner_of(word).name)
  (first, second) = match turn % 8 {
    0 => (
      "{said} said our hero, and meant to go on,",
      "but the {owner}’s hen {hen} had upped and was gone.",
    )
    1 => (
      "At {said} came a squawk and a flurry, and then",
      "along hurtled {hen}, the {owner}’s best hen.",
    )
    2 => (
      "Well, {said} was as far as our hero had got,",
      "when the {owner}’s own {hen} went by at a trot.",
    )
    3 => (
      "With {said} hanging still on the tip of the tongue,",
      "came {hen}, whom the {owner} had raised from young.",
    )
    4 => (
      "It was {said} and no further, I’m sorry to say,",
      "for the {owner}’s prize {hen} was getting away.",
    )
    5 => (
      "Our hero said {said}, and then said, “Oh, no,”",
      "as {hen} shot past, with the {owner} in tow.",
    )
    6 => (
      "The world heard {said}, and it waited for more,",
      "but the {owner}’s young {hen} was out of the door.",
    )
    else => (
      "Then {said} had to wait, as did all of the rest,",
      "since the {owner}’s dear {hen} had quitted her nest.",
    )
  }

  Couplet { first, second, depth }
}

fn about_catch(hens: [Text], resumed: Errand, depth: Int, turn: Int) -> Couplet {
  (names, said) = (list(hens), broken_off(resumed))
  (first, second) = match turn % 3 {
    0 => ("Our hero got {names} in the sack,", "and to {said} (do you follow?) went hurrying back.")
    1 => (
      "With {names} safely bagged, by a hair,",
      "we return now to {said}, and go on from there.",
    )
    else => (
      "So home went {names}, in feathered disgrace,",
      "and {said} was picked up at the very same place.",
    )
  }

  Couplet { first, second, depth }
}

fn about_reminder(word: Word, depth: Int) -> Couplet {
  Couplet {
    first: "“It’s {word},” I hissed, from the back of a tree.",
    second: "(Our hero forgot. There’s a moderate fee.)",
    depth,
  }
}

fn about_stumbles(day: Day) -> Couplet {
  stumbles = day.deeds.count(deed => deed == :stumbled)
  if stumbles == 0 {
    return Couplet {
      first: "And never a letter was out of its place,",
      second: "which is hard, with a bucket on top of your face.",
    }
  }

  Couplet {
    first: "I counted {stumbles.with_noun("stumble", "stumbles")} in all on that road,",
    second: "but a coin in the hat, and I’ll tidy the ode.",
  }
}

fn ending(day: Day) -> Couplet {
  if day.is_won() {
    return Couplet {
      first: "At last “{day.heroic_word.upper_ascii()}!” rang like a bell,",
      second: "and the {day.quest.foe}, who had waited politely, fell.",
    }
  }

  unfinished = day.errands.stack.reversed().map(errand => "“{errand.word}”")
  Couplet {
    first: "But the sun went to bed, and the {day.quest.foe} did too,",
    second: "with {list(unfinished)} still only part through.",
  }
}

fn broken_off(errand: Errand) -> Text { "“{errand.word[..errand.typed]}—”" }

// A hen is named after her word.
fn name(word: Word) -> Text { word[..1].upper_ascii() + word[1..] }

fn list(items: [Text]) -> Text {
  last = items.size - 1
  if last == 0 { items[0] } else { "{items[..last].join(", ")} and {items[last]}" }
}
