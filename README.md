# But First, the Chickens

A typing chase, drawn on a canvas. The hero has one heroic word to say to a troll, a wizard or a
dragon, but the villagers' hens keep running past with words of their own. At sunset a bard recites
the digressions, which come out like `mag(goos(scone)e)nificent!`

It's written in Stet, whose pages are experimental. It has been tried only in Chromium.

    stet run --watch    # serves it at http://127.0.0.1:8080
    stet test           # the page's tests need Chromium
    stet test --scripts # also listens to the built site and reads its colors, which needs Python 3
    stet prove
    stet release        # writes the site to site/dist

## How to play

| Key | |
|-|-|
| Letters | Type the word on the banner. An egg marks each letter that a hen is waiting for. |
| Space | Chase the hen whose first letter you've just typed. Your word is suspended, and hers begins. |
| ? | Ask the bard for a word that you've forgotten. It costs five seconds. |
| Esc | Pause. Leaving the tab or the window pauses too. |

A touch screen gets its own keys. A finished word pays an egg for each letter, times its multiplier:
×1 for the heroic word, ×2 for a hen that interrupts it, ×3 for a hen that interrupts her, and so on.
The eggs count only if the heroic word is finished before sunset. Each quest's best basket is kept
in the browser, and earns up to three stars.

On the title, only the choice that Enter would start is gold. Moving the pointer over a choice makes
it that one, and a pointer that merely rests there doesn't. While the focus is elsewhere, as on Mute,
Enter starts none of them, and none is gold.

## The pause

The pause shows the day so far in one breath, such as `mag(goos(sc—`, on every quest and market. The
line has the words in the order that they were typed, with an opening bracket for each chase and a
closing one for each catch, and ends in a dash. Wrong letters leave no mark. Its colors and its breaks
are the ballad's. Before the day's first right letter, "So will the sun…" stands in its place.

- Pausing and reading cost no daylight, and change no word, hen or result.
- A long line opens at its end, and scrolls by touch or by the arrow keys. Its type is 11 pixels or
  more, with room for two rows or more, and the three buttons and a market's orders stay in view.
- "Carry on" has the focus. There Space carries on as it goes down, as Enter does, so the next letter
  counts even if Space is still down. That press chases nothing, however long it's held.
- Tab goes through the buttons and then round to the line, and Esc carries on from any of them.
- A click or a tap outside the pause's card carries on, and does nothing else.
- The line never has a letter that's still owed. Against the Dragon it has a dot for each typed letter
  that the mist hides, for screen readers too, as in `•n(•u(••d(doorknob)—`. So a suspended or resumed
  word keeps only its last typed letter, however many pieces it's in. Finished words are whole, and a
  word that has just been chased, or bought from the bard, is as typed until it's suspended. The ballad
  and Copy have every letter.
- The orders are spaced out, here and at the ballad, as far as the window's height allows.

## Market Day

The title's fourth choice is a daily quest. The player's local date settles the foe, the heroic word,
the orders and the luck of the hens. Monday and Thursday have the Troll, Wednesday and Saturday the
Dragon, and the rest the Wizard, each with the usual rules. The heroic words have 11 to 17 letters,
and none recurs within 30 dates. There are three orders:

1. Catch a hen at ×N or more, with N from 4 to 7.
2. Catch three of one villager's hens, who wear a ribbon.
3. Recall N words, with N from 5 to 9. A word is recalled when it's finished after being suspended,
   with no stumble or reminder while it was active since it first resumed. Each word counts once, the
   heroic word included.

An order pays no eggs. If the day is won, each filled order earns a rosette and a couplet.

- Each date keeps its best win: most rosettes, then most eggs. The streak is the number of
  consecutive dates with a rosette, ending today, or yesterday if today has none yet. The three
  quests' records are kept apart.
- A try counts only if its date was the local date when it was started, however late it ends. Any
  other is marked "Practice", and saves nothing. "Play again" and "Start over" keep the date.
- Copy puts the result and a link, such as `?market=2027-01-09`, before the ballad. A link can name
  any real date from 2000 to 2099. Anything else gives today's market, with a notice.
- A link can rehearse a market before its date, as practice.

The ticket left these open:

- A try starts when its button is pressed, and not at its first letter.
- The same keys at the same moments bring the same hens, at four frames a second or more. The moments
  count from the start of the try, without its pauses, since the hens run before the first letter as usual.
- A linked date stays on the title until "Today's market" is pressed. A link to the local date is like
  no link, so the title moves on at midnight. The streak that's shown is always today's.
- The orders are under the picture, or beside it on a phone on its side. They shrink to one line at the
  first letter. A filled one turns gold and rings a bell, and its count stops at the goal.
- A date's word, orders and hens come from the built-in lists, so changing a list changes the markets
  of links that were already shared.

## What the brief left open

- A chase is a choice, so it takes Space. The matching letter went to the suspended word, so the
  hen's word is typed from its own first letter.
- A wrong letter costs half a second, and can't start a chase. A hen's last letter can start one.
- A key that's held down counts once, whatever comes up meanwhile. Only Tab and the keys that scroll
  repeat, as on any page. The game's keys do nothing in the three seconds of dusk.
- At the ballad, Space presses a button only if the player has moved the focus to it, and the game's
  other keys do nothing. A fresh Enter, with the focus unmoved, plays the same quest again.
- A resumed word shows the letters already typed, and blanks for the rest. In the Dragon's mist it
  shows only the last letter typed.
- Besides the pause, memory gets two helps. The bard sells the word for five seconds. The running
  hens hint at it for nothing: new ones match its next five letters, and those whose letter isn't
  coming bolt.
- The sun waits for the first right letter. If the day is won early, it hurries down for the bard.
- A frame that comes late takes at most a quarter of a second of daylight.
- At most three hens run at once, and none is chased twice in a day.
- On a small phone the active word and the pennants keep to type of 11 pixels or more, and the pile,
  the offer of a chase and the multiplier to 10. The banner moves down to clear the figures, and the
  touch keys shrink, to no less than 30 pixels.
- The ballad's one-breath line breaks only beside a bracket, unless a piece is wider than the line. No
  pattern comes twice in 16 consecutive chases, or in 16 consecutive couplets about catches.
- The couplet that's being sung is whole and uncovered. The one-breath line stays in sight where there's
  room, and otherwise scrolls away. If a couplet that names many hens needs more, the verdict gives way
  as far as its heading, and can be scrolled. In a small window, one that names over 30 or so takes
  smaller type, of 11 pixels or more. Reading back keeps its place while new couplets come.
- If a best, a market's win or Mute can't be saved, a notice names it in the pause, at the ballad and on
  the title, for as long as it's unsaved. The notice has its own place there, takes no focus and needs no
  dismissing. During a day, it waits.
- Mute ends every sound at once, playing or queued, in every tab. Unmuting brings none of them back.

## Limits

- The game can't be played by ear. A screen reader can read the words, but nothing announces a new
  word or a hen in reach.
- The smallest windows are 320×480 and 568×260. In those, the banner's caption, the foe's taunt and
  the notice of a stumble are in type of 6 to 8 pixels, and an offer covers the hero's head.
- In those windows, a single couplet that names more than about 45 words is taller than the ballad's
  whole panel, and has to be scrolled. That takes a day with as many chases, each inside the last.
- Below four frames a second, a market's daylight and hens may differ.
- "A new best!" is shown even if the save failed.
- The title's name is hard to read with forced colors, and its card may overrun a tall, narrow window
  such as 700×1400.

## What's proved

These hold for every game, of the rules in site/src/rules. They say nothing of a call that panics.
That the page gives the rules the right keys, time and date, and shows and saves their answers, is only
tested, except as the second list says.

- **Suspended words resume at the exact letter where they stopped, latest first.** Nothing changes a
  word while it's suspended.
- **One keystroke never advances two words.** A right letter advances the active word by one letter,
  and any other advances nothing.
- **A hen can be chased exactly when her first letter is the right letter just typed,** while the day
  lasts. One letter starts at most one chase, and no two running hens share a first letter.
- **Every hen comes from the built-in list, and matches a letter still ahead in the active word,** other
  than its last, when she appears. That hens keep coming, and stay long enough to be chased, is only
  tested.
- **At most three hens run at once, and none is chased twice in a day.** So no running hen carries a
  suspended hen's word. That none carries a heroic word is tested, on the whole list.
- **A suspended or resumed word's tiles show the letters typed, and no others.** Against the Dragon
  they show only the last of those. Only the bard brings the rest of a resumed word back, for his five
  seconds.
- **On a word that's in view, a letter has an egg exactly if typing it brings a hen in reach.** The
  letters further on are marked by the same rule, for the hens that are running now.
- **A finished word pays its length times its multiplier,** and nothing else changes the eggs. The
  banner is given that same multiplier, for the active word and for a chase that's on offer.
- **Nothing can be typed after sunset,** and a day with a word left over scores nothing. A right
  letter costs no daylight, and a wrong one half a second once the day has begun. The bard takes five
  seconds, and asking him never ends the day.
- **The day notes each chase, catch and reminder for the bard,** and each stumble that costs daylight,
  in order. Making a ballad of those notes is only tested.
- **The pause's line has a letter or a dot for each right letter, in the order that they were typed,**
  with an opening bracket for each chase, a closing one for each catch, and a dash at its end. It has
  nothing else, so no wrong letter and none that's still owed. Its colors and its breaks are only tested.
- **The line has a dot exactly where the mist hides a typed letter on its word's tiles,** and none in a
  finished word. A lost day's line has every letter. That a won day's does is only tested.
- **Adding a score never lowers a best,** or changes another quest's.
- **A market's heroic word has 11 to 17 letters, and doesn't recur within 30 dates.** Its orders ask
  for ×4 to ×7, and for 5 to 9 words.
- **A day has a rosette for an order exactly if it's a market, it was won, and the order was filled in
  that day,** by a catch that was deep enough, by three catches of the villager's hens, or by enough
  recalled words. Counting the recalled words, and that the right hens wear the ribbon, are only tested.
- **A try counts exactly if it's a won market whose date is the one that it started on.** It counts with
  its own rosettes and eggs.
- **A date's result is the best of its wins,** by rosettes and then eggs, and more wins never worsen it.
  That a win is never lost, even with two tabs, is only tested.
- **The streak is the run of dates with a rosette** that ends today, or yesterday if today has none.
- **A link names a date exactly if it's a real one from 2000 to 2099,** written as in 2027-01-09.

These are about the page, and trust Stet's model of one, which is experimental.

- **A key press gives the day at most one letter.** That a held key or a touch counts as just one press
  is only tested.
- **No key gives the day a letter other than its own,** on a keyboard, small or capital, or by touch.
  The touch keys' rows hold each letter from a to z exactly once. That the keys are all drawn and
  labeled, and that each one's letter does reach the day, are only tested.
- **The banner can't give away a hidden letter.** It's drawn from facts that stay the same whatever the
  hidden letters are, in the mist too. They do include three hints: a word's length, whose hen it is,
  and which hen is in reach.
- **Nothing else on the canvas is given a hidden word to write.** While the day lasts, the other
  writing is the running hens' pennants, a fixed taunt, a payout and the cost of a stumble. This covers
  what's written by way of site/src/art/lettering.stet, which today is all of it.
- **A hen's banner writes its multiplier.**
- **A market's time moves only in steps of one size.** That it keeps up with the clock, and gives
  everyone the same hens, is only tested.
- **While the game is paused, no letter, chase, reminder or frame changes the day,** and nor does
  carrying on. That it pauses when it should, stays paused until you carry on, and doesn't charge the
  pause's time afterward, is only tested.
- **Only a try that counts is saved as a market's win.** Remembering the date on which it started is only
  tested, and that's what keeps practice from being saved.
- **While the sound is muted, no new sound is started.** This covers the game's one way of making a
  tone. Cutting off the sounds that were already playing or queued is only tested.

No proof says where writing goes, or whether it can be seen.

## What's only tested

- Whole days, against a plain model of the letters owed, and against a diary of the keys, with which
  the basket, the utterance and every couplet have to agree. A steady simulated typist has to be able
  to earn three stars on each quest.
- That a date is the same market for everyone: its foe, and the same hens for the same keys, in other
  browsers and at other frame rates. A simulated typist at 250 ms a key, who never slips or forgets,
  earns all three rosettes on every date of 2027. The diary checks the recalled words and the rosettes.
- Market Day on the page: the orders' progress, the ribbons' pixels, the bell, midnight, practice,
  links, Copy, two tabs that win together, and that the quests' records stay as they were.
- That the one-breath line breaks only beside a bracket, and that the ballad's patterns don't repeat.
- The stars, the advice, the hens' pace, and that each quest is harder than the last.
- The writing on the canvas. The tests compare all that a frame writes with what it should, for new,
  suspended and resumed words, in the mist, and at the day's end. They read the sun, the tiles, the
  egg marks, the pile of words and the lit pennant back from its pixels.
- That the title, the controls, the pause and the couplet being sung fit 30 windows, from 568×260 and
  320×480 up. In each of those and at 375×553, the tests measure the touch keys, and the type of the
  word, the pile, the pennants, the offer and the multiplier, which no figure or button may cover.
  They do so in the one typeface that the testing machine has.
- That the same writing has a contrast of 3 to 1 or more, in the pixels of one frame two chases deep.
- That the market's title, orders, pause and ballad fit those windows too, and that five chases deep
  they cover no word or figure. The size of their type is judged by the height of its lines.
- The pause's line on the page: its text and colors, and that a market with many pauses ends like one
  with none. A line of 45 chases fits those windows, opens at its end, and scrolls by touch and by keys.
- That nothing covers or cuts off a couplet as it's sung: each couplet of 12 and 29 chases in 8 windows,
  and the longest of a won day and a lost one in over 60, up to 2560 pixels wide.
- That each failed save is told, and that its notice covers nothing in 30 windows. The tests fill
  the storage. Storage that's refused was tried by hand.
- That a held Enter, Space or Esc acts at most once, on every screen, and that a letter counts while the
  key that carried on is still down.
- That the orders have air at 1280×720, and that only the choice that Enter would start is gold.
  test/gold.py reads the title's colors in the built site.
- That no key of the game disturbs the ballad, whether the day was won or lost.
- That Mute silences each of the game's sounds. test/mute.py records the built site's samples.
- The rest of the page: keys, touch, pausing, late frames, saved records, the figures that it shows,
  and that its text names no hidden word. After every event in those tests, a `tested claim` checks
  that dusk and the ballad come just when the day is over.

The characters and the canvas's layout were checked by eye. The sounds are recorded in the tests, but
nobody has heard them. The words are repeated as text for screen readers, which hasn't been
tried with one.

## The code

site/src/rules has the game, with no vars or views. site/src/art draws it, game.stet holds the page's
state, calendar.stet its date and ledger.stet the saved wins. The other files in site/src are the
views and the sound.

The page uses Stet's look, dialog and icons. It leaves out widgets/shortcuts, which is for named
commands with a palette and a help sheet: here nearly every key is a letter of the game, and all of
them go through one handler. It leaves out widgets/toasts, for a filled order and for a bad link,
and Stet's own notice of a failed save, since on a small phone they would lie over the keys or the menu.
