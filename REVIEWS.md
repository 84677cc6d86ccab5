# Reviews

## 2027-01-09, at 6cc2038

Three small bugs, all seen in the built site in Chromium. None touches SPEC.md's rules or a saved record.

### Bugs, worst first

1. **Carrying on with Space loses a letter that's typed before Space comes up.**
   - Input: at `?market=2027-01-10`, type "pra", chase and finish "accordion", and press Esc. Press
     Space, press "i" while Space is still down, let go, and type "s". Quick typists overlap keys so.
   - Right: the banner reads "prais", with no stumble, as it does if Space is let go first. TICKET.md's
     case 6 says that Space "carries on at once".
   - Seen: the pause stays until Space comes up, the "i" is dropped, and the "s" is a stumble. That
     costs half a second and the word's recall: once it's finished, the third order is at 0 of 6 and
     not 1 of 6, which can decide a rosette.
2. **An Enter that's held through the dusk throws the ballad away unseen.**
   - Input: win a day, press Enter during the dusk, as if to skip it, and hold it until the dusk is over.
   - Right: the ballad comes and stays, as it does under a held Space. README.md says "A key that's held
     down counts once", and this press was spent in the dusk.
   - Seen: the key's repeat starts a new day as the ballad appears. The verdict, the verses and Copy
     are gone for good.
3. **The title's rules run off a tall, narrow window.** This is only a look.
   - Input: open the title at 620×1400, 640×1300 or 700×1400.
   - Right: the card is whole and centered, as at 640×1080.
   - Seen: its right edge is 19 pixels outside the window. No writing is lost.

### For the owner to decide

- **The pause lifts the Dragon's mist for nothing.** With the suspended words shown as `•n`, `•u` and
  `•••e`, Esc shows `un(nu(unde(—`, for as long as one likes. The ticket asks for the line on every
  quest, but the title still says "Mist hides what you've typed", and stars and rosettes count as before.
- **A market can be rehearsed before its date.** On the 9th, `?market=2027-01-10` gave the same word and
  hens as the try that counted on the 10th. Tries are unlimited anyway.
- **Below four frames a second, a market isn't the same for everyone.** At two, 20 seconds took only 10 of
  daylight, and other hens were running. That follows from the rule for late frames.
- **"A new best!" is shown for a best that couldn't be saved,** with storage full or refused. A notice does
  say that it wasn't saved.
- README.md's limits stand: nothing announces a word or a hen to a screen reader, and the smallest
  windows have a caption and a taunt in type of 6 to 8 pixels.

### Tried, and found right

- 16 random days, on every quest and on markets from 2000 to 2099, with stumbles, reminders, 233
  pauses and up to 60 chases. The pause's line, the ballad's line, the eggs and the recalled words agreed
  with a separate model, and no pause changed the daylight, a word or a hen.
- The pause in 176 window sizes, by touch and by mouse, with no line and with 60 chases. Scrolling it back,
  Tab and Shift+Tab, Esc again and again, a double click on Pause, and a real change of tab.
- The title, the controls and a 54-chase ballad in 148 sizes. Apart from bug 3, only the box of the
  title's tilted heading crossed an edge.
- Midnight in Tokyo during a try, 15 odd links, Copy, two tabs that win together, damaged records, full
  and refused storage, and one market at 4, 20 and 100 frames a second. A reload at the instant of a win
  is held up by the browser's warning.

Not tried: another browser, a real phone, a screen reader, and the sound.

## 2027-01-09, a second look, at 9a4aee2

Two more bugs, both seen in the built site in Chromium. In each, one thing covers another, and no rule
of play or saved record is touched. The code hasn't changed since the review above, whose bugs stand.

### Bugs, worst first

1. **In a wide, short window, the ballad's one-breath line hides the couplet that's being sung.**
   - Input: at 1920×650, win `?market=2027-01-10` with 12 chases, so that the line has three rows, and
     watch the ballad.
   - Right: each couplet can be read as it's sung, as it can at 1920×600 and 1280×720. The recital is
     SPEC.md's ending, and README.md gives no limit but the smallest windows.
   - Seen: the couplet comes in under the line, and only the tails of its last letters show. After "Show
     the whole ballad", about a fifth of the last couplet shows. A longer day is worse. After 29 chases,
     at 250 ms a key, this much of the couplet's height was in view:

     | Width | 600 high | 601 | 620 | 650 | 700 | 720 | 740 |
     |-|-|-|-|-|-|-|-|
     | 1536 | all | 25% | 53% | 97% | all | all | all |
     | 1600 | all | none | 12% | 55% | all | all | all |
     | 1920 or 2560 | all | none | none | none | 35% | 67% | all |

     Widths of 1280 and 1366 were right. A quest has it less: 67% at 1920×601, after 18 chases.
2. **The notice of a failed save lies over the touch keys.**
   - Input: on a 320×480 touch screen whose storage is full or refused, tap Mute during a day. Or, with
     it full, win against the Troll and tap "Play again". I made `localStorage` throw to get these.
   - Right: every letter can be tapped. README.md leaves out toasts because one "would lie over the keys".
   - Seen: "Your changes couldn't be saved on this device" covers the 16 letters of the two lower rows, and
     most of Space. At 360×640 it covers the bottom row and Space. The day isn't paused, and the notice
     was still there after 15 seconds. Its "Dismiss" does clear it.

### For the owner to decide

- **A click or a tap anywhere outside the pause's card carries on.** README.md names only "Carry on" and
  Esc. So someone who comes back by clicking the window's picture starts the sun, and loses the line
  before reading it. A click on Mute, which shows through the blur, also carries on, and doesn't mute.
- **With forced colors, as in Windows' high contrast, the title's name runs together in thick strokes.**
  The gold and the lines' colors go too. The focus ring still shows the choice, and the game can be played.

### Tried, and found right

- The date under 11 time zone settings, unknown ones included, in 9 locales, among them Thai and Persian
  with their own calendars, and after a change of zone while the title was open.
- Leaving the page and coming Back. A day comes back paused, and a title that the browser had kept shows
  the wins, the best and the muting that were saved meanwhile.
- A Dragon's market by overlapping thumbs, 36 chases and up to ×13, with the phone turned nine times.
  None of its 367 taps was lost or doubled. A long press counts once, and on the narrowest phone a
  pennant is whole within about a third of a second.
- The focus after Mute, the bard's button and the pause, a held Enter on "Carry on" and on "Quests", a
  double click on Pause and on "Quests", and asking the bard twice.
- A lost day's ballad against its keys, and reading back while new verses come, which keeps the place.
- The sound's samples, which peak at 0.4 of full scale over a fast day, and Mute when it can't be saved.
- Dark mode, and a browser's default type of 24 pixels in three windows.
- The tests' typist can earn all three rosettes on every date from 2028 to 2037, given four ways to play.

Not tried: another browser, a real phone, a screen reader, and listening to the sound.
