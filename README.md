# But First, the Chickens

This is a typing chase, drawn on a canvas. The hero has one heroic word to say to a troll, a wizard or
a dragon, but the villagers' hens keep running past with words of their own. You can break off to chase
a hen, and break off from her to chase another. Then you have to finish every word that you dropped,
latest first and from memory, before the sun sets and a bard sings of your digressions.

## Running it

The game is written in Stet, whose pages are experimental. It has been tried only in Chromium.

    stet run --watch    # serves it at http://127.0.0.1:8080
    stet test           # the page's tests need Chromium
    stet test --scripts # also tries the built site, which needs Python 3
    stet prove
    stet release        # writes the site to site/dist

## A first game

1. Open http://127.0.0.1:8080/?market=2027-01-10 and choose Market Day. The heroic word is
   "praiseworthy".
2. After one to five seconds, type `pra`. The hen who carries "accordion" lights up, since you've just
   typed her first letter.
3. Press Space to chase her, and type `accordion`.
4. The heroic word comes back, with blanks for the letters that you still owe. Type `iseworthy`.

The ballad gives your day in one breath, as `pra(accordion)iseworthy!` You have caught one hen, at ×2,
and earned 30 eggs: 18 for her nine letters, and 12 for the heroic word.

## The rules

### Keys

| Key | What it does |
|-|-|
| Letters | They type the word on the banner. An egg marks each letter that a hen is waiting for. |
| Space | It chases the hen whose first letter you've just typed. Your word is suspended, and hers begins. |
| ? | It asks the bard for a word that you've forgotten, which costs five seconds. |
| Esc | It pauses the day. Leaving the tab or the window pauses it too. |

- A touch screen gets its own keys.
- A key that's held down counts once, whatever comes up meanwhile. Only Tab and the keys that scroll
  repeat, as on any page.
- On the title, only the choice that Enter would start is gold. Moving the pointer over a choice makes
  it that one, and a pointer that merely rests there doesn't. While the focus is elsewhere, as on Mute,
  Enter starts none of them, and none is gold.
- In the pause, "Carry on" has the focus. There Space carries on as it goes down, as Enter does, so the
  next letter counts even if Space is still down. That press chases nothing, however long it's held.
  Tab goes through the buttons and then round to the line, and Esc carries on from any of them.
- The game's keys do nothing in the three seconds of dusk.
- At the ballad, Space presses a button only if you have moved the focus to it, and the game's other
  keys do nothing. A fresh Enter, with the focus unmoved, plays the same quest again.

### Hens and chases

- A chase is a choice, so it takes Space. The matching letter went to the word that's suspended, so the
  hen's word is typed from its own first letter.
- A hen's last letter can start a chase, and a wrong letter can't.
- At most three hens run at once, and none is chased twice in a day.
- A finished word pays an egg for each letter, times its multiplier. That is ×1 for the heroic word, ×2
  for a hen that interrupts it, ×3 for a hen that interrupts her, and so on.

### Memory and the mist

- A suspended or resumed word shows the letters already typed, and blanks for the rest. In the Dragon's
  mist it shows only the last letter typed.
- Besides the pause, memory gets two helps. The bard shows the word until it's next suspended. The
  running hens hint at it for nothing, since new ones match its next five letters, and those whose
  letter isn't coming bolt.

### Daylight

- The sun waits for the first right letter. From then on, a wrong letter costs half a second.
- The eggs count only if the heroic word is finished before sunset. If the day is won early, the sun
  hurries down for the bard.
- A frame that comes late takes at most a quarter of a second of daylight.

### The one-breath line

The pause and the ballad both show the day in one breath, on every quest and market.

- The line has the letters in the order that they were typed, with an opening bracket for each chase
  and a closing one for each catch. Until the day is won it ends in a dash, as in `pra(acc—`. It has no
  wrong letter, and none that's still owed.
- Each depth has its color. The line breaks only beside a bracket, unless a piece is wider than the line.
- In the pause, it has a dot for each typed letter that the mist hides, for screen readers too, as in
  `•n(•u(••d(doorknob)—`. That holds however many pieces a word is in. Finished words are whole, and a
  word that has just been chased, or bought from the bard, is as typed until it's suspended. The ballad
  and Copy have every letter.

### The pause

- Pausing and reading cost no daylight, and change no word, hen or result.
- Before the day's first right letter, "So will the sun…" stands in place of the line.
- A long line opens at its end, and scrolls by touch or by the arrow keys. It has room for two rows or
  more, and the three buttons and a market's orders stay in view.
- A click or a tap outside the pause's card carries on, and does nothing else.

### The ballad

- The bard sings a couplet at a time. No pattern comes twice in 16 consecutive chases, or in 16
  consecutive couplets about catches.
- The couplet that's being sung is whole and uncovered. The one-breath line stays in sight where there's
  room, and otherwise scrolls away. If a couplet that names many hens needs more, the verdict gives way
  as far as its heading, and can be scrolled.
- Reading back keeps its place while new couplets come.
- Copy puts the ballad on the clipboard. At a market, the result and a link come before it.

### Market Day

The title's fourth choice is a daily quest. Your local date settles the foe, the heroic word, the orders
and the luck of the hens. Monday and Thursday have the Troll, Wednesday and Saturday the Dragon, and the
rest the Wizard, each with the usual rules. The heroic words have 11 to 17 letters, and none recurs
within 30 dates. There are three orders:

1. Catch a hen at ×N or more, with N from 4 to 7.
2. Catch three of one villager's hens, who wear a ribbon.
3. Recall N words, with N from 5 to 9. A word is recalled when it's finished after being suspended,
   with no stumble or reminder while it was active since it first resumed. Each word counts once, the
   heroic word included.

An order pays no eggs. If the day is won, each filled order earns a rosette and a couplet.

- The orders are under the picture, or beside it on a phone on its side. They shrink to one line at the
  first letter. A filled one turns gold and rings a bell, and its count stops at the goal.
- A try starts when its button is pressed, and not at its first letter. It counts only if its date was
  the local date then, however late it ends. Any other is marked "Practice", and saves nothing. "Play
  again" and "Start over" keep the date.
- The same keys at the same moments bring the same hens, at four frames a second or more. The moments
  count from the start of the try, without its pauses, since the hens run before the first letter as usual.
- A link, such as `?market=2027-01-09`, can name any real date from 2000 to 2099, so a market can be
  rehearsed before its date, as practice. Anything else gives today's market, with a notice.
- A linked date stays on the title until "Today's market" is pressed. A link to the local date is like
  no link, so the title moves on at midnight.
- A date's word, orders and hens come from the built-in lists, so changing a list changes the markets
  of links that were already shared.

### Saving and Mute

- The browser keeps each quest's best basket, which earns up to three stars.
- Apart from those, each date keeps its best win at the market, by most rosettes and then most eggs.
- The streak is the number of consecutive dates with a rosette, ending today, or yesterday if today has
  none yet. The streak that's shown is always today's, whatever date is linked.
- Mute is kept too. It ends every sound at once, playing or queued, in every tab. Unmuting brings none
  of them back.
- If a best, a market's win or Mute can't be saved, a notice names it in the pause, at the ballad and on
  the title, for as long as it's unsaved. The notice has its own place there, takes no focus and needs no
  dismissing. During a day, it waits.

### Small windows

The smallest windows are 320×480 and 568×260.

- The active word, the pennants and the pause's line keep to type of 11 pixels or more, and the pile, the
  offer of a chase and the multiplier to 10.
- The banner moves down to clear the figures, and the touch keys shrink, to no less than 30 pixels.
- A couplet that names over 30 hens or so takes smaller type, of 11 pixels or more.
- The orders are spaced out, in the pause and at the ballad, as far as the window's height allows.

## Limits

- The game can't be played by ear. A screen reader can read the words, but nothing announces a new
  word or a hen in reach.
- In the smallest windows, the banner's caption, the foe's taunt and the notice of a stumble are in type
  of 6 to 8 pixels, and an offer covers the hero's head.
- In those windows, a single couplet that names more than about 45 words is taller than the ballad's
  whole panel, and has to be scrolled. That takes a day with as many chases, each inside the last.
- At about 620 to 660 by 480, with large records, the bottom edge of the title's card is cut off. The
  card may also overrun a tall, narrow window such as 700×1400.
- The title's name is hard to read with forced colors.
- Below four frames a second, a market's daylight and hens may differ.
- "A new best!" is shown even if the save failed.

## What's proved

These hold for every game, of the rules in site/src/rules. They say nothing of a call that panics. The
first three are SPEC.md's.

- **Suspended words resume at the exact letter where they stopped, latest first.** Nothing changes a
  word while it's suspended.
- **Every hen comes from the built-in list, and matches a letter still ahead in the active word,** other
  than its last, when she appears.
- **One keystroke never advances two words.** A right letter advances the active word by one letter,
  and any other advances nothing.
- **A hen can be chased exactly when her first letter is the right letter just typed,** while the day
  lasts, and one letter starts at most one chase. On a word that's in view, the eggs mark just the letters
  that would bring one of the running hens in reach.
- **At most three hens run at once, and none is chased twice in a day.** No two share a first letter, and
  none carries a suspended hen's word.
- **A suspended or resumed word's tiles show only what the rules above allow,** in the mist too. Only the
  bard brings the rest back, for his five seconds, and asking him never ends the day.
- **A finished word pays its length times its multiplier,** and nothing else changes the eggs. The
  banner is given that same multiplier.
- **Nothing can be typed after sunset,** and a day with a word left over scores nothing. A right letter
  costs no daylight, and a wrong one half a second once the day has begun.
- **The day notes each chase, catch and reminder for the bard,** and each stumble that costs daylight,
  in order.
- **Until the day is won, the one-breath line has just the letters, brackets and dash given above.** It
  has a dot exactly where the mist hides a typed letter on its word's tiles, and a lost day's has none.
- **A market's heroic word and orders keep to the numbers above,** and the word doesn't recur within 30
  dates. A link names a date exactly if it's a real one from 2000 to 2099.
- **A day has a rosette for an order exactly if it's a market, it was won, and the order was filled in
  that day.** It counts, with its own rosettes and eggs, exactly if it also started on its date.
- **A quest's best and a date's result never get worse,** and a score doesn't change another quest's. A
  date's result and the streak are worked out from the wins as above.

These are about the page, and trust Stet's model of one, which is experimental.

- **A key press gives the day at most one letter, and never another key's,** on a keyboard or by touch.
  The touch keys' rows hold each letter from a to z exactly once.
- **The banner can't give away a hidden letter.** It's drawn from facts that stay the same whatever the
  hidden letters are, in the mist too. They do include three hints: a word's length, whose hen it is,
  and which hen is in reach. A hen's banner writes its multiplier.
- **Nothing else on the canvas is given a hidden word to write** while the day lasts. This covers what's
  written by way of site/src/art/lettering.stet, which today is all of it.
- **While the game is paused, no letter, chase, reminder or frame changes the day,** and nor does
  carrying on.
- **A market's time moves only in steps of one size, and only a try that counts is saved as its win.**
- **While the sound is muted, no new tone is started.** The game has one way of making a tone.

No proof says where writing goes, or whether it can be seen.

## What's only tested

The other rules are only tested, and so is the way that the page gives the rules their keys, time and
date, and shows and saves their answers. These gaps lie closest to the proofs.

- **Hens.** Only tests show that hens keep coming, stay long enough to be chased, and never carry a
  heroic word.
- **Keys and the pause.** Only tests show that every key is drawn and reaches the day, and that a held key
  or a touch counts once. The same goes for pausing at the right times, staying paused, and not charging
  the pause's time afterward.
- **The ballad.** Making couplets from the day's notes is only tested. So are the line's colors and
  breaks, and that a won day's line has every letter.
- **Market Day.** Only tests count the recalled words, find the ribbons, and show that a market keeps up
  with the clock and gives everyone the same hens. Remembering the date on which a try started is only
  tested, and that's what keeps practice from being saved.
- **Saving and Mute.** Only tests show that a win is never lost, even with two tabs, and that Mute cuts
  off the sounds that were already playing or queued.

The tests go about it in these ways.

- Whole days are compared with a plain model of the letters owed, and with a diary of the keys. Simulated
  typists earn three stars on each quest, and at 250 ms a key, all three rosettes on every date of 2027.
- The page is played in Chromium. After every event, a `tested claim` checks that dusk and the ballad
  come just when the day is over. Failed saves are tested with full storage.
- All that a frame writes on the canvas is compared with what it should. The sun, the tiles, the egg
  marks, the pile, the lit pennant and the ribbons are read from its pixels. So is the words' contrast,
  of 3 to 1 or more, in one frame.
- Each screen is measured in the 36 windows of site/src/windows.tests, in the one typeface that the
  testing machine has. The longest couplets are measured in over 60, up to 2560 pixels wide, and every
  couplet of two long ballads in 8. Off the canvas, the size of type is judged by the height of its lines.
- The scripts in test/ open the built site. They read the title's colors, record the sound's samples,
  and refuse the clipboard.

The characters and the canvas's layout were checked by eye, and refused storage by hand. Nobody has heard
the sounds, or tried the game with a screen reader.

## The code

| In site/src | What it holds |
|-|-|
| rules/ | The game itself, with no vars or views. Start with day.stet, which claims SPEC.md's rules. |
| art/ | The drawings on the canvas. |
| app.stet | The page, and what each key means. |
| game.stet | The screen that's up, the day that's being played, and what a key or a frame does to them. |
| timekeeper.stet | How a quest and a market are each given their time. |
| menu.stet, calendar.stet | The title's choice and its backdrop, and the local date and the link. |
| ledger.stet | The saved bests and wins. |
| sound.stet | The sounds, and the saved Mute. |

The other .stet files are views, each with its own style sheet. site/style.css has the colors, the buttons
and the page's frame.

rules/mist.stet works out the mist for both the tiles and the line. rules/said.stet, the spec functions,
and the tests' diary and models check the running code, so they must stay separate from it.

Six .tests files hold the page tests' helpers. player.tests and marketgoer.tests play, routes.tests
leads to each screen, and reader.tests reads the canvas. windows.tests has the windows and the one sweep
of them, and faults.tests finds what's wrong in one. Held and stray keys are tested in presses.tests. The
scripts share test/chromium.py.

The page uses Stet's look, dialog and icons. It leaves out widgets/shortcuts, which is for named
commands with a palette and a help sheet: here nearly every key is a letter of the game, and all of
them go through one handler. It leaves out widgets/toasts, for a filled order and for a bad link,
and Stet's own notice of a failed save, since on a small phone they would lie over the keys or the menu.
