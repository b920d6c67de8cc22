# Reviews

## 2027-01-09, after the breeze's switch (c2fad92)

Two small bugs. I found no lost data, panic, hang or wrong replay.

### Bugs

1. **The breeze's switch can rock the shoe down.**
   - Input: open `?tree=985`, and press B every 0.6 seconds throughout. Every twelve seconds, lob the
     ball straight up at 10%, so that it comes back to her far below the branches.
   - Right answer: the shoe stays up. README.md says that "you can't rock the shoe down with it", and
     the same lobs without B leave its bar at 100 after 26 throws.
   - What it did: the bar lost 6 to 12 points for each lob, and the shoe fell after the twelfth. The
     round was won, and the sign said "best 12", though nothing had been thrown at the tree. README.md
     does let a jolt add to the shaking for ten seconds after a throw, but these throws shake nothing.
     Of all 999 trees, this one lost the most grip in that way.
2. **A held Escape ends a replay, and then closes what it returned to.**
   - Input: with a win kept for tree 1, open tree 2 and throw at 5° left and 100%. Open the album
     while the shoe is in the air, press Watch win, and hold Escape until it repeats.
   - Right answer: the album is open, and the round is still paused. Ending a replay "takes you back
     to where you began", and "one press does one thing, however long it's held" (README.md, though
     that paragraph is about Space and Enter). A held Enter or B does keep to that.
   - What it did: the album came back and closed, and the round went on until the shoe had landed.
     A replay that began in my own portrait closes that portrait in the same way.

### For the owner to decide

- **In still air, the same throw can still end differently early in a round.** With the breeze off
  from the start of tree 1, the lunchbox at 8° right and 76% brings the shoe down and sticks if it's
  thrown after 2, 3 or 5 seconds. After 10 or 20, it falls and the shoe stays up. I tried 6,144 opening
  throws on trees 1 to 16, at seven moments from 1 second to 60. 79 didn't always end the same way.
  That's 6 counting from five seconds on, 1 from ten, and none from twenty. Should a round that begins
  in still air begin at rest?
- **B probably ends a walk by a held A or D,** which the ticket rules out. That walk depends on the
  key's repeats, and most systems stop those when another key is pressed. I had no real keyboard, so
  I haven't seen it.
- **If the browser won't store the switch, its notice covers the tray.** In a window of 390 by 700, the
  middles of all five buttons were still covered after 30 seconds. Dismiss clears it, and the next B
  didn't bring it back.
- **B does nothing on a Russian layout,** where that key types "и". The help's checkbox is the way round.
- **A link that's pasted over a round in progress ends that round** without asking, once its replay
  is stopped. Back then gives a fresh round.

### What I tried

- The built site in Chromium: B with Caps Lock, Shift and Ctrl and in the help; three tabs; Back to a
  cached page after another tab's switch; storage that's full, freed again or blocked; better and worse
  wins in turn; the help open as a round ends; held keys; odd addresses and damaged links; a phone's
  sign and help; and Watch while twelve 19-minute rounds were being drawn (it began in 0.7 seconds).
- The rules, built as a native program. 2,000 random rounds with switches all read back from their
  codes and replayed to the same events and ending, and Chromium accepted the 25 that I gave it as
  links. Drumming on the switch before any throw, at nine rates, dropped no shoe on any of the 999
  trees. 10,000 rounds of spaced throws, half in still air, had no NaN and no endless flight, and
  those in still air all came to rest.
- Not tried: any other browser, a real phone or keyboard, or the sound.
