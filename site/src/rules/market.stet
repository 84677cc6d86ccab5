// Market Day: what each date brings. A market holds nothing but its date, so it's the same for
// everyone.
import time { Date }
import ./errands { Word }
import ./quests { Quest }
import ./villagers { Villager }
import ./words { read_words }

pub data Market { date: Date }

pub fn Market.quest(self) -> Quest {
  match @date.weekday() {
    1 | 4 => :troll
    3 | 6 => :dragon
    else => :wizard
  }
}

// The dates take these in turn. Adding or moving one would change the markets of shared links.
const market_words = read_words("""
  irrepressible thunderstruck magnificence unflinchingly greathearted incomparable distinguished
  unsurpassable chivalrously invulnerability resplendently conscientiousness formidableness
  triumphantly extraordinary dauntlessness unimpeachable illustriousness courageously
  irreproachable spectacularly unstoppable perseverance imperturbability valorousness transcendent
  undefeatable praiseworthy resourcefulness insurmountable gallivanting unassailable steadfastness
  earthshaking inextinguishable fearlessness magnanimously unforgettable determination
  invincibility splendiferous uncompromising monumentally irresistible breathtaking tremendously
  unparalleled redoubtable indomitability wholehearted stupendously unwaveringly impenetrable
  victoriously incontrovertible majestically unrelenting adventuresome thunderously superlative
  indefatigability
  """)

pub fn Market.heroic_word(self) -> Word {
  claim 11 <= result.size <= 17

  market_words[Int(@date.day_number()).floor_mod(market_words.size)]
}

pub proof fn words_are_not_reused(earlier: Market, later: Market) {
  require 0 < Int(later.date.day_number()) - earlier.date.day_number() < 30
  claim earlier.heroic_word() != later.heroic_word()
}

// Catch a hen at `multiplier` or more, catch three of `villager`'s, and recall this many `words`.
pub data Orders { multiplier: Int, villager: Villager, words: Int }

pub fn Market.orders(self) -> Orders {
  claim 4 <= result.multiplier <= 7 and 5 <= result.words <= 9

  // A stride of 67 visits all 120 sets of orders, and changes each order from one date to the next.
  set = (Int(@date.day_number()) * 67).floor_mod(120)
  Orders { multiplier: 4 + set / 30, villager: Villager.all[set / 5 % 6], words: 5 + set % 5 }
}
