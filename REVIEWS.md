# Reviews

## 2027-01-09, at 6cc2038

Three small bugs, all seen in the built site in Chromium. None touches SPEC.md's rules or a saved record.

### Bugs, worst first

1. **Carrying on with Space loses a letter that's typed before Space comes up.**
   - Input: at `?market=2027-01-10`, type "pra", chase and finish "accordion", and press Esc. Press
     Space, press "i" while Space is still down, let go, and type "s". Quick typists overlap keys so.
   - Right: the banner reads "prais", with no stumble, as it does if Space is let go first. TICKET.md's
     case 6 says that Space "carries on at once".
   - Seen: the pause stays until Space comes up, the "i" is dropped, and the "s" is a stumble. That
     costs half a second and the word's recall: once it's finished, the third order is at 0 of 6 and
     not 1 of 6, which can decide a rosette.
2. **An Enter that's held through the dusk throws the ballad away unseen.**
   - Input: win a day, press Enter during the dusk, as if to skip it, and hold it until the dusk is over.
   - Right: the ballad comes and stays, as it does under a held Space. README.md says "A key that's held
     down counts once", and this press was spent in the dusk.
   - Seen: the key's repeat starts a new day as the ballad appears. The verdict, the verses and Copy
     are gone for good.
3. **The title's rules run off a tall, narrow window.** This is only a look.
   - Input: open the title at 620×1400, 640×1300 or 700×1400.
   - Right: the card is whole and centered, as at 640×1080.
   - Seen: its right edge is 19 pixels outside the window. No writing is lost.

### For the owner to decide

- **The pause lifts the Dragon's mist for nothing.** With the suspended words shown as `•n`, `•u` and
  `•••e`, Esc shows `un(nu(unde(—`, for as long as one likes. The ticket asks for the line on every
  quest, but the title still says "Mist hides what you've typed", and stars and rosettes count as before.
- **A market can be rehearsed before its date.** On the 9th, `?market=2027-01-10` gave the same word and
  hens as the try that counted on the 10th. Tries are unlimited anyway.
- **Below four frames a second, a market isn't the same for everyone.** At two, 20 seconds took only 10 of
  daylight, and other hens were running. That follows from the rule for late frames.
- **"A new best!" is shown for a best that couldn't be saved,** with storage full or refused. A notice does
  say that it wasn't saved.
- README.md's limits stand: nothing announces a word or a hen to a screen reader, and the smallest
  windows have a caption and a taunt in type of 6 to 8 pixels.

### Tried, and found right

- 16 random days, on every quest and on markets from 2000 to 2099, with stumbles, reminders, 233
  pauses and up to 60 chases. The pause's line, the ballad's line, the eggs and the recalled words agreed
  with a separate model, and no pause changed the daylight, a word or a hen.
- The pause in 176 window sizes, by touch and by mouse, with no line and with 60 chases. Scrolling it back,
  Tab and Shift+Tab, Esc again and again, a double click on Pause, and a real change of tab.
- The title, the controls and a 54-chase ballad in 148 sizes. Apart from bug 3, only the box of the
  title's tilted heading crossed an edge.
- Midnight in Tokyo during a try, 15 odd links, Copy, two tabs that win together, damaged records, full
  and refused storage, and one market at 4, 20 and 100 frames a second. A reload at the instant of a win
  is held up by the browser's warning.

Not tried: another browser, a real phone, a screen reader, and the sound.
