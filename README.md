# Now Both Shoes Are Stuck

One of your shoes is up a tree. You have the other shoe, a ball, a rake and a lunchbox to throw at
it, and every one of them can get stuck too. Get it all back in as few throws as you can, or settle
for a portrait of the fully decorated tree.

The game is a web page with a 2D canvas, written in Stet. Stet's pages are experimental, and this
one has only been tried in Chromium.

## Win a first round

Start the game with this command, which needs Node 22.15 or later, and open http://127.0.0.1:8080.

    stet run --watch

On your first visit, this wins tree 1 in one throw:

1. Press B to turn off the breeze. The sign now says "still air".
2. Click Start over, which is the round arrow at the top right, and wait three seconds.
3. Press 5 to pick the lunchbox.
4. Press the left arrow three times and the up arrow seven times. The narrator says "Aiming 14°
   right, at 84% power. Space throws."
5. Press Space. The lunchbox knocks the shoe down, the kid gathers everything up, and you get a
   portrait.

## How to play

| To | With a mouse or a finger | With the keys |
|-|-|-|
| Throw | Drag back from anywhere, or upward, and let go. | The arrows aim, and Space throws. |
| Call off a throw | Drag back to where you began. | Press Escape. |
| Walk | Tap the lawn. | Press A or D. |
| Pick or fetch something | Tap it in the tray, or on the ground. | Press 1 to 5. |
| Switch the breeze | Click Breeze, in the help. | Press B. |
| Open the help | Tap the question mark. | Press ?. |

Hit what's stuck, or shake its branch, until its bar in the tray runs out. Heavy things hit harder.
Twigs give way and boughs don't, so walk until you can see a gap. She can carry everything at once,
and she fetches things unasked when her hands or the tree are empty. The breeze moves the branches,
so the same throw doesn't always end the same way. Turn it off to work out a tree.

There are 999 trees, in four seasons. A number always grows the same tree, so `?tree=12` is a link
to share. The album keeps your rounds, and you can watch one again or send it to someone as a link.

## What is proved

`stet prove` proves these rules for every round, by the claims in site/src. Where a rule's proof
stops short, it says so.

- **Every thing is in exactly one place:** in hand, in flight, in the tree or on the ground. A throw
  moves only the chosen thing, and only out of her hand. As time passes, nothing leaves her hand,
  and nothing gets to it except from the ground.
- **A thing is in the tree only while branches support it.** That's checked on every step, and
  whatever fails the check falls. What's proved is that the check is exactly the rule in the fine
  print, and that no round can be left with something that fails it.
- **The round is lost only when all five things are in the tree,** and it's won exactly when all
  five are in hand. A full tree ends it after four seconds and no sooner, whatever you do, unless
  something falls first. Once it's over, she stands still, and nothing more can be thrown or can
  fall.
- **What's left alone stays up.** While nothing is in the air, a thing whose branch moves at no more
  than 30 units a second keeps all of its grip. It falls only if it has lost its support, or is too
  near another thing. (The ball is 46 units across.)
- **No fork ever holds two things,** and that goes for the rake too. Nothing gets from one perch to
  another but by flying there.
- **Stuck things end up apart.** Once nothing has been in the air for two seconds, and in the
  portrait of a lost round, their middles are at least 30 units apart, leaving out the rake. That's
  checked on every step from then on, and what's proved is that no settled round can be left with
  two that are nearer. A nudge between them is only ever sideways, so it bears no weight.
- **What's on the ground can be reached.** It lies on the lawn, between the houses. Once you pick
  it, she runs at least 2 units toward it on every step until she has it, or is told to do something
  else. She picks a thing up just when its middle is within 42 units of her, and sets off unasked if
  she's standing with empty hands. That a rolling ball stops for her is only tested.
- **In still air no wind moves the tree.** With the breeze on, the wind depends only on how old the
  round is, so it comes back as if it had never stopped. That a breeze left on gives the rounds that
  it always did is only tested.
- **A switch of the breeze changes only the air,** and the round's memory of having had still air.
  It moves no branch or thing, costs no throw or time, and calls off no fetch or walk to a spot that
  you tapped.
- **Once a round has had still air, whatever stays in the tree loses no grip before the first throw,
  or once nothing has been in the air for ten seconds.** That nothing falls at those times is only
  tested, on one tree.
- **Each throw adds one to the count,** and nothing else changes it. A win never makes a record
  worse, or changes another tree's.
- **A replay is the round that was played.** A finished round and its recording's ending have the
  same count and outcome, with every branch, every thing and the kid in the same spot. Each step
  that a replay shows, even after a cut, is the round that its moves so far give, so the rules above
  hold in it, whoever wrote its link. That a real round's recording is always accepted and shown to
  its end, that its code reads back the same, and that the frame rate, the window and pausing make
  no difference, is only tested.
- **A round has a recording just if it's over and took at most 20 minutes,** and nothing else is
  replayed.
- **No step of a round or a replay hangs or panics,** and no move panics, short of a count that
  overflows 64 bits. Growing a tree isn't covered. No link hangs or panics the code that reads it,
  leaving out one function of Stet's base32 library, and one that tells her to walk to infinity or
  to NaN ("not a number") is refused.
- **A win is stored only if it beats every readable win that was found for its tree,** and one is
  removed only after a better one has been stored. That the kept wins are all found, that a better
  win does get stored, and that two tabs can't overwrite each other's, is only tested.
- **Watching stores nothing.** The compiler checks that only Mute, Breeze and the end of your own
  round write to the browser's storage.

## What is only tested

`stet test` checks what the proofs leave out. It needs Chromium.

- **The page is only tested.** That covers passing on your moves, drawing the result, opening the
  portrait, saving your records, and all of the fine print that no rule above proves. Drawn visits,
  with Back, Forward and reloads, are compared with a model of the history.
- **The measuring of distances, directions and speeds is only tested.** The check for support agrees
  with measurements that share none of its geometry, all round the limbs of straight and battered
  trees, and in drawn rounds.
- **The physics is only tested.** A throw goes where you aim it, and no position or angle blows up
  into NaN. Branches bend, whip back, pass the shaking along and come to rest, even with something
  in a fork. A thing weighs its branch down, hits and shaking loosen it, and neither a neighbor's
  weight nor a steady breeze does. The breeze is tried on every tree's first shoe, and five throws
  stick at recorded spots. A flight stays in the yard and ends, so nothing stays up by lying on a
  branch. Whatever has fallen can be fetched within three seconds, and thrown again.
- **In rounds that are left alone, every fall and every loss of grip has a cause** that shows in the
  positions. After ten seconds nothing loses any grip, even if two things touch.
- **Each of the 999 trees grows, fits the yard, starts with the shoe in it, and can be cleared in
  the breeze.** The tests replay Show me's win for every one. Those wins were found by a search and
  are timed to the step, so they don't show that a tree is easy, or that it can be cleared in still
  air. A simulated player wins some of the first twelve and loses some.
- **Everything in the tree can be made out.** That's read from the pixels of six pile-ups and ten
  portraits, eight of which are the rake's worst overlaps in 4,850 lost rounds.
- **Every tool is whole, on the screen and uncovered** in forty windows, from 320 pixels wide or 260
  high. Each has the same spot on trees 1, 2 and 999, and Mute and the help have theirs in a replay
  too.

The tests see when there's sound and when there's none, but nobody has listened to it. That the page
never freezes was only measured by hand, with a full album, twelve rounds of 20 minutes on one page,
and a link of 2 MB. That link held it up longest, for a third of a second.

## The fine print

### In the tree

A thing in a fork is supported if it's above the fork, between two arms that both slope upward, and
touching both. Otherwise its laces, handle or tines have to be on a branch that's at most 11 units
wide and droops by no more than about 44°, so the ball never hangs. It needn't be below that branch,
so it can be tipped up over it for a few seconds. Touching means within 6 units, and other things
never count as support.

Whatever arrives at a fork that's taken may knock out what's there, bounce off, fall past or be
caught somewhere else. A struck fork may fire out what it holds, even higher than a throw could go,
since there's no cap on speed.

Stuck things can touch and share a branch. They nudge each other aside, which can hold one out at a
slant, and a hard swing carries past. Once the tree has settled, those that touch are slowed until
they rest, and of two that still have no room, the one that came last falls. The rake needs no room,
and can lodge across anything. It's drawn behind whatever it overlaps, and traced thinly over it, so
both show.

Something can fall a few seconds late. Its branch may still be bouncing, or the breeze may tip a
fork whose arm was all but level, or bring two things too near.

In a small window, the title and the tools fade while something is stuck behind them. On an upright
phone the view follows her, so walk over to see the far edge of the crown.

### The keys

Every button can be reached and pressed with the keys alone. Enter presses whatever you've reached
by Tab, and Space presses it if it's a button. After you click or tap a button, Space is still the
game's, even once a dialog that the click opened has closed. In your own round it shows the keys'
aim, or throws if that's showing. While the help, a portrait or the album is open, Space never
throws or pauses. One press of Space, Enter or Escape does one thing, however long it's held.

### The breeze

When you switch it off, the wind stops at once, even with something in the air. The narrator remarks
on a switch, unless the round is over, and the sign says "still air" for as long as it's off. Clouds
and fluttering leaves are only for show, and carry on. A switch calls off no aim, and a round in
still air counts toward the same record as any other.

The switch holds for every tree and every open tab. If the browser won't store it, it still works
until a reload. B does nothing in a replay or a dialog, and in a replay the help's Breeze switches
your own round.

### What's kept

The browser keeps your fewest throws for each tree, the album, and whether you muted the sound or
turned off the breeze. A round in progress isn't saved. A reload, Start over, a pasted link, or
going to another tree by an arrow, Play, Back or Forward ends it without asking.

The album opens at the page of the tree that you're on, with twelve trees to a page. For each tree
it keeps your win with the fewest throws, or the older of two that tie, and your latest loss.
They're kept as the round ends. A record from before there was an album still counts as cleared, and
the next win there is kept even if it's worse than the record. Play opens a tree. On the tree that
you're on, it goes back to your round, or starts a new one if that's over.

A round that's too long for a recording, not counting pauses, can't be kept, watched or linked. It
still sets a record, or marks the tree as decorated, and the round that was kept before stays. If
the browser refuses to store a round, its portrait says so, and you can still watch it or copy its
link there.

### Replays

Watch, in a portrait or the album, replays a round in the yard. Show me replays a win, always in the
breeze, on a tree where you've lost. It's in that tree's place in the album, and in any losing
portrait of it. Watching never counts as winning or losing. Your own round is paused for as long as
the album or a replay is open, and is left as it was, but for a switch of the breeze. The help
pauses nothing.

A replay has the air that its round had, switch for switch, and its sign and narrator follow that.
The narrator gives each throw's angle and power. A wait with her standing and nothing in the air is
cut to about two seconds, and nothing else is cut. Pause or Space pauses and resumes, and Stop or
Escape ends it. Mute and the help work, and nothing else does. It ends with the original portrait,
pixel for pixel, and closing that takes you back to where you began.

Only a round's moves are kept, so it's played through out of sight before a replay or a small
portrait appears. That's usually a moment, and about four seconds on a desktop for a round of 20
minutes. The page isn't held up meanwhile.

### Links

Copy link gives an address that holds the whole round after its `#`, so no server keeps or even sees
it. If the browser won't copy it, it's shown for you to select. Whoever opens it watches the round,
and then has a fresh one on that tree. Browsers allow no sound before a gesture, so it's silent
until the first click, tap, Enter, Space or letter key. A link that's damaged, or isn't a finished
round within the limit, gives a fresh round on tree 1 and "That replay can't be played."

### Back and Forward

The browser's Back closes the album, and does what Stop does in a replay that you began here. While
they're open, the address names them, as in `#album`. Neither Forward nor a reload reopens them, and
once they're closed, one Back goes to the page before. Opening one drops whatever Forward led to, as
following a link does. Back from a link's replay goes to the page before the link, even after Watch
or Show me in its portrait.

### Limits

- A switch of the breeze jolts the branches. For ten seconds after any throw, even a lob that
  touches nothing, that can loosen things, and enough of it brings the shoe down.
- In still air the branches come to rest by themselves, but that can take twenty seconds, even in a
  round that begins that way. Until then, the same throw can end differently. That it ends the same
  way in a still tree is only tested, with one winning throw at three moments.
- B may end a walk by a held A or D.
- The letter keys need a keyboard layout that types those letters.
- Enter follows Next tree and the arrows to other trees, and Space doesn't.
- Forward may not return to a link or a site that you went to with the album or a replay open.
- Back leaves the help open when it ends a replay, under the album if the replay began there.
- A first replay needs the connection, and without it says "That replay can't be played."
- The notice about storage may cover the tray until it's dismissed.

## The code

`stet release` writes the site to site/dist.

- site/src/rules has the game, with no vars or views. Start at round.stet, which has a round and its
  moves. step.stet moves it on in time, with air.stet and errands.stet, and step_rules.stet and
  promises.stet spell out what's proved about that. growth.stet and tree.stet make the tree and move
  it, flight.stet and hold.stet move things through it, support.stet says what may stay up, and
  crowding.stet keeps stuck things apart. recording.stet records a round and plays it back,
  reel.stet checks a recording and cuts its waits, codes.stet writes it as text, and wins.stet has
  Show me's wins.
- site/src/paint draws a round. It has no pictures to load.
- site/src has the page. game.stet holds your round and the breeze's switch, replay.stet holds the
  round that you're watching, show.stet has what they share, and stage.stet says which is in the
  yard. ending.stet opens their portraits. controls.stet and keys.stet take the input. kept.stet
  stores what album.stet shows, links.stet makes and plays links, and layers.stet follows Back and
  Forward.
- Tests are beside the code that they test, so those of Back are in layers.tests. Space has
  space.tests to itself, and the breeze's switch has breeze.tests. site/src/testing has the helpers
  that the page's tests share.

**A change to the physics spoils every kept round and link,** so raise the version in codes.stet.
The tests that win, lose or crowd a round will need new throws too, since theirs were found by a
search. Most are in testing/rounds.tests, rules/players.tests and rules/recording.tests, and the
rest are in the tests that use them, as is the first round above. wins.tests says how to find new
ones for wins.txt.

The page uses Stet's look, icons, dialog and shortcuts. It leaves extra/data_table, since the album
is a page of pictures with nothing to sort or filter. It leaves toasts too, since what a portrait
says about storing or copying has to stay beside its buttons. None of the other parts has a job
here.
