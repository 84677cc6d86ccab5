// The bard's account of a day that's over.
import ./day { Day }
import ./errands { Errand, Word }
import ./orders { rosettes }
import ./villagers { owner_of }

// `depth` is that of the digression that it tells of, or 0 for the quest itself.
pub data Couplet { first: Text, second: Text, depth: Int = 0 }

pub fn compose(day: Day) -> List<Couplet> {
  opening = Couplet {
    first: "Come hear how our hero rode out with the sun,",
    second: "with a word for the {day.quest.foe}. And only the one.",
  }

  [opening] + digressions(day) + [about_stumbles(day), ending(day)] + about_rosettes(day)
}

fn digressions(day: Day) -> List<Couplet> {
  var couplets = List<Couplet>(), chases = 0, catches = 0, basket = List<Text>()
  deeds = day.deeds.filter(deed => deed != :stumbled)
  for at, deed in deeds {
    match deed {
      :chased(word, suspended, depth) => {
        couplets.push(about_chase(word, suspended, depth, chases))
        chases += 1
      }
      :caught(word, resumed, depth) => {
        // Hens that are caught one after another share a couplet.
        basket.push(name(word))
        if deeds.get(at + 1) is some(:caught(_, _, _)) { continue }
        couplets.push(about_catch(basket, resumed, depth - 1, catches))
        catches += 1
        basket.clear()
      }
      :forgot(word) => {
        depth = couplets.last()?.depth else panic("a word was forgotten before any chase")
        couplets.push(about_reminder(word, depth))
      }
      :stumbled => continue
    }
  }

  if chases > 0 { return couplets }
  [
    Couplet {
      first: "Not one single chicken was chased on the way.",
      second: "It’s the dullest affair that I’ve sung of all day.",
    },
  ]
}

// Chases take their patterns in turn, and so do the couplets about catches.
fn about_chase(word: Word, suspended: Errand, depth: Int, turn: Int) -> Couplet {
  (said, hen, owner) = (broken_off(suspended), name(word), owner_of(word).name)
  (first, second) = match turn % 16 {
    0 => (
      "{said} said our hero, and meant to go on,",
      "but the {owner}’s hen {hen} had upped and was gone.",
    )
    1 => (
      "At {said} came a squawk and a flurry, and then",
      "along hurtled {hen}, the {owner}’s best hen.",
    )
    2 => (
      "Well, {said} was as far as our hero had got,",
      "when the {owner}’s own {hen} went by at a trot.",
    )
    3 => (
      "With {said} hanging still on the tip of the tongue,",
      "came {hen}, whom the {owner} had raised from young.",
    )
    4 => (
      "It was {said} and no further, I’m sorry to say,",
      "for the {owner}’s prize {hen} was getting away.",
    )
    5 => (
      "Our hero said {said}, and then said, “Oh, no,”",
      "as {hen} shot past, with the {owner} in tow.",
    )
    6 => (
      "The world heard {said}, and it waited for more,",
      "but the {owner}’s young {hen} was out of the door.",
    )
    7 => (
      "Then {said} had to wait, as did all of the rest,",
      "since the {owner}’s dear {hen} had quitted her nest.",
    )
    8 => (
      "Just {said} had been uttered when, over the wall,",
      "flew the {owner}’s stout {hen}, with feathers and all.",
    )
    9 => (
      "A promising {said} was abandoned, alas,",
      "for the {owner}’s sly {hen}, at large in the grass.",
    )
    10 => (
      "There was more after {said}, or so I’ve been told,",
      "but the {owner}’s wild {hen} had fled from the fold.",
    )
    11 => (
      "Right on {said} there arose a most terrible din:",
      "it was {hen}, whom the {owner} had failed to shut in.",
    )
    12 => (
      "Now, {said} was a start, and a good one at that,",
      "till the {owner}’s mad {hen} ran off with a hat.",
    )
    13 => (
      "Poor {said} was left lying, half said, in the lane,",
      "for the {owner} had lost little {hen} again.",
    )
    14 => (
      "Our hero reached {said} and was doing so well,",
      "when the {owner}’s pet {hen} came past with a yell.",
    )
    else => (
      "Down went {said}, like a spoon in a bowlful of stew,",
      "as the {owner}’s bold {hen} came barreling through.",
    )
  }

  Couplet { first, second, depth }
}

fn about_catch(hens: [Text], resumed: Errand, depth: Int, turn: Int) -> Couplet {
  (names, said) = (list(hens), broken_off(resumed))
  (first, second) = match turn % 16 {
    0 => (
      "So home went {names}, in feathered disgrace,",
      "and {said} was picked up at the very same place.",
    )
    1 => ("Our hero got {names} in the sack,", "and to {said} (do you follow?) went hurrying back.")
    2 => (
      "With {names} safely bagged, by a hair,",
      "we return now to {said}, and go on from there.",
    )
    3 => (
      "A pounce settled {names} for the day,",
      "and from {said} our hero went on, come what may.",
    )
    4 => (
      "The net fell on {names} with a plop,",
      "and {said} carried on from the place of its stop.",
    )
    5 => ("Having tucked {names} under one arm,", "our hero found {said} had come to no harm.")
    6 => ("That did for {names}, ruffled and cross,", "and {said} was recovered without any loss.")
    7 => (
      "Once {names} had been marched to the coop,",
      "it was back round to {said}, thus closing the loop.",
    )
    8 => ("Farewell to {names}, led off by the wing,", "and hello to {said}, the previous thing.")
    9 => (
      "The hedge gave up {names} in the end,",
      "and there waited {said}, like a patient old friend.",
    )
    10 => ("A crumb tempted {names} to a stand,", "and {said} was once more the matter in hand.")
    11 => (
      "When {names} had been fished from the brook,",
      "there was {said} to finish, by hook or by crook.",
    )
    12 => (
      "So much for {names}. A pause for some breath,",
      "and {said} was brought back from the doorstep of death.",
    )
    13 => (
      "In a bucket went {names}, with a cluck,",
      "and {said}, which had stalled, came gently unstuck.",
    )
    14 => (
      "The village had {names} back by tea,",
      "and we’d got, I believe, up to {said}. Follow me.",
    )
    else => (
      "No more running for {names}. That’s that.",
      "Now, {said} is the spot that our story was at.",
    )
  }

  Couplet { first, second, depth }
}

fn about_reminder(word: Word, depth: Int) -> Couplet {
  Couplet {
    first: "“It’s {word},” I hissed, from the back of a tree.",
    second: "(Our hero forgot. There’s a moderate fee.)",
    depth,
  }
}

fn about_stumbles(day: Day) -> Couplet {
  stumbles = day.deeds.count(deed => deed == :stumbled)
  if stumbles == 0 {
    return Couplet {
      first: "And never a letter was out of its place,",
      second: "which is hard, with a bucket on top of your face.",
    }
  }

  Couplet {
    first: "I counted {stumbles.with_noun("stumble", "stumbles")} in all on that road,",
    second: "but a coin in the hat, and I’ll tidy the ode.",
  }
}

fn ending(day: Day) -> Couplet {
  if day.is_won() {
    return Couplet {
      first: "At last “{day.heroic_word.upper_ascii()}!” rang like a bell,",
      second: "and the {day.quest.foe}, who had waited politely, fell.",
    }
  }

  unfinished = day.errands.stack.reversed().map(errand => "“{errand.word}”")
  Couplet {
    first: "But the sun went to bed, and the {day.quest.foe} did too,",
    second: "with {list(unfinished)} still only part through.",
  }
}

fn about_rosettes(day: Day) -> List<Couplet> {
  market = day.market else return []
  orders = market.orders()
  rosettes(day).map(order => match order {
    :deep_catch => Couplet {
      first: "A rosette for a hen at ×{orders.multiplier} or more,",
      second: "from deeper than sensible heroes explore.",
    }
    :ribboned_hens => Couplet {
      first: "A rosette from the {orders.villager.name}, who wept to behold",
      second: "three hens in their ribbons, brought in from the cold.",
    }
    :recall => Couplet {
      first: "A rosette for {orders.words} words that were laid on the shelf,",
      second: "and recalled with no slip, and no help from myself.",
    }
  })
}

fn broken_off(errand: Errand) -> Text { "“{errand.word[..errand.typed]}—”" }

// A hen is named after her word.
fn name(word: Word) -> Text { word[..1].upper_ascii() + word[1..] }

fn list(items: [Text]) -> Text {
  last = items.size - 1
  if last == 0 { items[0] } else { "{items[..last].join(", ")} and {items[last]}" }
}
