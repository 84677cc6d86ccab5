# But First, the Chickens

A typing chase, drawn on a canvas. The hero has one heroic word to say to a troll, a wizard or a
dragon, but the villagers' hens keep running past with words of their own. At sunset a bard recites
the digressions, which come out like `mag(goos(scone)e)nificent!`

It's written in Stet, whose pages are experimental. It has been tried only in Chromium.

    stet run --watch    # serves it at http://127.0.0.1:8080
    stet test           # the page's tests need Chromium
    stet prove
    stet release        # writes the site to site/dist

## How to play

| Key | |
|-|-|
| Letters | Type the word on the banner. An egg marks each letter that a hen is waiting for. |
| Space | Chase the hen whose first letter you've just typed. Your word is suspended, and hers begins. |
| ? | Ask the bard for a word that you've forgotten. It costs five seconds. |
| Esc | Pause. Leaving the tab pauses too. |

A touch screen gets its own keys. A finished word pays an egg for each letter, times its multiplier:
×1 for the heroic word, ×2 for a hen that interrupts it, ×3 for a hen that interrupts her, and so on.
The eggs count only if the heroic word is finished before sunset. Each quest's best basket is kept
in the browser, and earns up to three stars.

## What the brief left open

- A chase is a choice, so it takes Space. The matching letter went to the suspended word, so the
  hen's word is typed from its own first letter.
- A wrong letter costs half a second, and can't start a chase. A hen's last letter can start one.
- A resumed word shows the letters already typed, and blanks for the rest. In the Dragon's mist it
  shows only the last letter typed. New hens still match its hidden letters, which is a small hint.
- The sun waits for the first right letter. If the day is won early, it hurries down for the bard.
- At most three hens run at once, and none is chased twice in a day.

## What's proved

These hold for every game, of the code in site/src/rules.

- **Suspended words resume at the exact letter where they stopped, latest first.** A chase puts one
  word on top of the stack, and finishing takes that one off. No letter, chase, reminder or passing
  of time changes a word underneath.
- **One keystroke never advances two words.** A right letter advances the active word by one letter,
  and any other advances nothing.
- **A hen can be chased exactly when her first letter is the right letter just typed,** while the day
  lasts. One letter starts at most one chase, and no two running hens share a first letter.
- **Every hen comes from the built-in list, and matches a letter still ahead in the active word** when
  she appears. That letter isn't just the word's last, which would leave nothing to suspend. That
  hens do keep coming is only tested.
- **A resumed word's tiles hold none of its untyped letters,** until the bard is asked. Nor do a
  suspended word's. Drawing those tiles is only tested.
- **A finished word pays its length times its multiplier,** and nothing else changes the eggs.
- **Nothing can be typed after sunset,** and a day with a word left over scores nothing. A right
  letter costs no daylight, and asking the bard never ends the day.
- **Adding a score never lowers a best,** or changes another quest's. Saving it is only tested.

## What's only tested

- Whole days, against a plain model, and a steady simulated typist who has to be able to earn three
  stars on each quest.
- The ballad, the stars, the advice, and the cost of a wrong letter.
- The page: keys, touch, pausing, saved records, and the figures that it shows. The tests read the
  sun, the tiles, the egg marks, the pile of words and the lit pennant back from the canvas's pixels.

The characters and the writing on the canvas were checked by eye. The sounds are played in the tests,
but nobody has listened to them. The words are repeated as text for screen readers, which hasn't been
tried with one.

## The code

site/src/rules has the game, with no vars or views. site/src/art draws it, game.stet holds the page's
state, and the other files in site/src are the views and the sound.

The page uses Stet's look, dialog and icons. It leaves out widgets/shortcuts, which is for named
commands with a palette and a help sheet: here nearly every key is a letter of the game, and all of
them go through one handler.
