# Reviews

These describe the code as it was when each was written. Since then, Back, the tools, the rake, a held
Escape and a link's sound have been mended. README.md gives the other findings as limits.

## 2027-01-09, after the breeze's switch (c2fad92)

Two small bugs. I found no lost data, panic, hang or wrong replay.

### Bugs

1. **The breeze's switch can rock the shoe down.**
   - Input: open `?tree=985`, and press B every 0.6 seconds throughout. Every twelve seconds, lob the
     ball straight up at 10%, so that it comes back to her far below the branches.
   - Right answer: the shoe stays up. README.md says that "you can't rock the shoe down with it", and
     the same lobs without B leave its bar at 100 after 26 throws.
   - What it did: the bar lost 6 to 12 points for each lob, and the shoe fell after the twelfth. The
     round was won, and the sign said "best 12", though nothing had been thrown at the tree. README.md
     does let a jolt add to the shaking for ten seconds after a throw, but these throws shake nothing.
     Of all 999 trees, this one lost the most grip in that way.
2. **A held Escape ends a replay, and then closes what it returned to.**
   - Input: with a win kept for tree 1, open tree 2 and throw at 5° left and 100%. Open the album
     while the shoe is in the air, press Watch win, and hold Escape until it repeats.
   - Right answer: the album is open, and the round is still paused. Ending a replay "takes you back
     to where you began", and "one press does one thing, however long it's held" (README.md, though
     that paragraph is about Space and Enter). A held Enter or B does keep to that.
   - What it did: the album came back and closed, and the round went on until the shoe had landed.
     A replay that began in my own portrait closes that portrait in the same way.

### For the owner to decide

- **In still air, the same throw can still end differently early in a round.** With the breeze off
  from the start of tree 1, the lunchbox at 8° right and 76% brings the shoe down and sticks if it's
  thrown after 2, 3 or 5 seconds. After 10 or 20, it falls and the shoe stays up. I tried 6,144 opening
  throws on trees 1 to 16, at seven moments from 1 second to 60. 79 didn't always end the same way.
  That's 6 counting from five seconds on, 1 from ten, and none from twenty. Should a round that begins
  in still air begin at rest?
- **B probably ends a walk by a held A or D,** which the ticket rules out. That walk depends on the
  key's repeats, and most systems stop those when another key is pressed. I had no real keyboard, so
  I haven't seen it.
- **If the browser won't store the switch, its notice covers the tray.** In a window of 390 by 700, the
  middles of all five buttons were still covered after 30 seconds. Dismiss clears it, and the next B
  didn't bring it back.
- **B does nothing on a Russian layout,** where that key types "и". The help's checkbox is the way round.
- **A link that's pasted over a round in progress ends that round** without asking, once its replay
  is stopped. Back then gives a fresh round.

### What I tried

- The built site in Chromium: B with Caps Lock, Shift and Ctrl and in the help; three tabs; Back to a
  cached page after another tab's switch; storage that's full, freed again or blocked; better and worse
  wins in turn; the help open as a round ends; held keys; odd addresses and damaged links; a phone's
  sign and help; and Watch while twelve 19-minute rounds were being drawn (it began in 0.7 seconds).
- The rules, built as a native program. 2,000 random rounds with switches all read back from their
  codes and replayed to the same events and ending, and Chromium accepted the 25 that I gave it as
  links. Drumming on the switch before any throw, at nine rates, dropped no shoe on any of the 999
  trees. 10,000 rounds of spaced throws, half in still air, had no NaN and no endless flight, and
  those in still air all came to rest.
- Not tried: any other browser, a real phone or keyboard, or the sound.

## 2027-01-09, a second look at the same code (d1651b3)

Two more small bugs, both seen in Chromium. I found no lost record, panic, hang or wrong replay. I
didn't try the findings above again.

### Bugs

1. **The rake's head can hide a shoe.**
   - Input: open `?tree=6` with the breeze off, and wait a few seconds. Press 4, the right arrow once,
     the up arrow 13 times, and Space. That throws the rake at 22° right and 96%.
   - Right answer: the shoe is still in sight. README.md says that "everything in the tree can be made
     out", and that the rake "hides nothing".
   - What it did: the rake lodged head down, right over the left shoe, and stayed there. Only the shoe's
     edges and laces showed, and a third of its red. On tree 49, 20° and 84% left 18% of the red in the
     breeze, and 27% in still air. The project's own measure agrees: with tree 6's throw made at once in
     the breeze, `is_in_sight` in scene.tests finds red at 3 of 69 points, where it asks for 14.
   - It reaches portraits too, such as that of
     `#replay=AGGADHA6ABZ6AAZUAB2BYMHMAEZQA5BIZIAJAAJVAB2CQNUAAEZAA5BEHSSAGNAAOQEDRKAGGMAHICGUADQAGM4QAF2CZSAAKJTZBOQ`.
     It's rare: the head was within 12 units of a shoe's middle in 14 of 5,163 lost rounds.
2. **Unmuting a link's replay with the keys gives no sound.**
   - Input: with Mute on, open a replay's link in a new tab. Press Shift+Tab twice to reach Mute, and
     then Enter or Space.
   - Right answer: the rest of the replay has sound. README.md says that Mute works in a replay, and
     that a link is silent until "a click or a key".
   - What it did: Mute went off, and no sound was started from then to the portrait. A click on Mute in
     the same replay started 25. With Mute off all along, A and Enter leave it silent too.

### For the owner to decide

- **Back during a replay or the album throws away the round that's waiting.** Go from tree 1 to tree 2,
  throw, open the album, watch tree 1's win, and press Back. That gives a fresh round on tree 1, and
  Forward a fresh one on tree 2. README.md says that Back closes both, and its list of what ends a round
  leaves Back out. On a phone, Back is a natural way to leave a replay.
- **On an upright phone, the tools change places between trees 1 and 2.** At 390 by 700, tapping the
  next tree's arrow again and again goes to 2, 1, 2, 1, since the previous tree's arrow takes its spot.
  The spot that opened the album on tree 1 becomes Start over, which ends a round without asking.
- **If the connection drops after the page has loaded, the first Watch fails.** A round that I had just
  won got "That replay can't be played.", which is what a damaged link gets, and the album had no
  portraits. The round was kept, and it played once the connection was back.
- **On a short phone held sideways, the help's button runs off the screen** from tree 2 on. Half of it
  shows at 740 by 280, and next to none at 568 by 260. It's a finger's only way to the breeze's switch.
- **Space does nothing on a won portrait's Next tree,** which has the focus and looks like a button.
  Enter presses it, and Space does press Try again after a loss.

### What I tried

- The built site in Chromium, with a mouse and by touch: held Enter and double clicks on the buttons;
  drags that leave the yard, or that a dialog or a right click interrupts; odd numbers in the album;
  Copy link without HTTPS; dark mode; and six screens at 18 window sizes. About 4,900 random taps, keys,
  links, turns of the screen and presses of Back threw no error, and always left a game that could be
  played. Show me's replay began on all 999 trees.
- The rules, built as a native program: 30,000 random rounds, half of them hurried and a third in still
  air. Nothing lost grip after ten quiet seconds, hung down to the lawn, or stayed tipped over its branch
  for more than three seconds, and no portrait had a thing tipped up. No flight lasted nine seconds.
- Still air, where README.md doesn't promise a win: a search cleared all 999 trees, with only the angles
  and powers that the keys can give.
- Not tried: any other browser, or a real phone or keyboard. I counted sounds, and didn't hear them.
