# Now Both Shoes Are Stuck

One of your shoes is up a tree. You have the other shoe, a ball, a rake and a lunchbox, and every one
of them can get stuck too. Get it all back in as few throws as you can, or settle for a portrait of
the fully decorated tree.

It's a game on a 2D canvas, written in Stet. Stet's pages are experimental, and this one has only
been tried in Chromium.

    stet run --watch    # serves it at http://127.0.0.1:8080, and needs Node 22.15 or later
    stet test           # the page's tests also need Chromium
    stet prove
    stet release        # writes the site to site/dist

## How to play

| To | With a mouse or a finger | With the keys |
|-|-|-|
| Throw | Drag back from anywhere, and let go. Dragging upward works too | The arrows aim, and Space throws |
| Call off a throw | Drag back to where you began | Escape |
| Walk | Tap the lawn | A and D |
| Pick or fetch something | Tap it in the tray, or on the ground | 1 to 5 |
| Switch the breeze off or on | Breeze, in the help | B |

Enter presses whatever you've reached by Tab, and so does Space, unless it leads to another tree. After
you click or tap a button, Space is still the game's: it shows the keys' aim, or throws if that's
showing, and in a replay it pauses. That also holds once the help, the portrait or the album that the
click opened has closed. While one of those is open, Space never throws or pauses. One press of Space,
Enter or Escape does one thing, however long it's held.

Hit what's stuck, or shake its branch, until its bar in the tray runs out. Heavy things hit harder.
Twigs give way and boughs don't, so walk until you can see a gap. You can carry everything at once,
you pick up whatever you pass, and you fetch things unasked when your hands or the tree are empty.
On an upright phone the view follows her, so walk over to see the far edge of the crown.

A fork holds one thing at a time. Whatever else arrives there may knock the first out, bounce off,
fall past or be caught somewhere else. A struck fork may fire out what it holds, even higher than a
throw could go, since there's no cap on speed. Stuck things can touch, share a branch and swing past
each other, and they nudge each other aside. If two still have no room once the tree has settled, the
one that came last falls. That's checked on every step from then on, so the breeze may drop one late.
The rake needs no room. It's drawn behind whatever it overlaps, and traced thinly over it, so both show.

There are 999 trees, in four seasons. A number always grows the same tree, so `?tree=12` is a link to
share. The browser keeps your fewest throws for each, the album, and whether you muted the sound or
turned off the breeze. A round in progress isn't saved: a reload, Start over, a pasted link, or going to
another tree by an arrow, Play, Back or Forward ends it without asking.

## The breeze

The breeze moves the branches, so the same throw doesn't always end the same way. Turn it off to work
out a tree. The wind stops at once, even with something in the air, and the branches come to rest by
themselves. The narrator says so, unless the round is over, and the sign says "still air" for as long
as it's off. Clouds and fluttering leaves are only for show, and carry on. When it's back on, the
breeze blows just as it would have at that moment of the round. Even a round that begins in still air
can take twenty seconds to come to rest. Until then, a few throws still depend on their moment.

Switching costs no throw, and calls off no aim, fetch or walk to a spot that you tapped. A round in
still air counts like any other, toward the same record. The switch holds for every tree and every open
tab. If the browser won't store it, it still works until a reload.

A switch jolts the branches a little. In a round that has had still air, a moving branch loosens nothing
before your first throw, or once nothing has been in the air for ten seconds. Sooner after a throw, the
jolt can loosen things, as any shaking does.

A replay has the air that its round had, switch for switch, whatever yours is, and its sign and narrator
follow that. Show me's wins all have the breeze. B does nothing in a replay or a dialog. In a replay,
the help's Breeze switches your own round, which is waiting.

## The album and replays

**The album** opens at the page of the tree that you're on, twelve trees to a page. For each tree it
keeps your win with the fewest throws, or the older of two that tie, and your latest loss. They're
kept as the round ends. A record from before there was an album still counts as cleared, and the next
win there is kept even if it's worse than the record. Play opens a tree. On the tree that you're on,
it goes back to your round, or starts a new one if that's over.

A round of more than 20 minutes, not counting pauses, can't be kept, watched or linked. It still sets
a record, or marks the tree as decorated, and the round that was kept before stays. If the browser
refuses to store a round, its portrait says so, and you can still watch it or copy its link there.

**Watch,** in a portrait or the album, replays a round in the yard. The narrator gives each throw's
angle and power, and a wait with her standing and nothing in the air is cut to about two seconds.
Pause or Space pauses and resumes, and Stop or Escape ends it. Mute and the help work, and nothing else
does. It ends with its portrait, and closing that takes you back to where you began. Your own round is
paused for as long as the album or a replay is open.

**The browser's Back** closes the album, and does what Stop does in a replay that you began here, so
your round is still waiting. While they're open, the address names them, as in `#album`. Neither
Forward nor a reload reopens them, and once they're closed, one Back goes to the page before. Opening
one drops whatever Forward led to, as following a link does. Back from a link's replay goes to the page
before the link, even after Watch or Show me in its portrait.

Only a round's moves are kept, so it's played through out of sight before a replay or a small portrait
appears. That's usually a moment, and about four seconds on a desktop for a round of 20 minutes. The
page isn't held up meanwhile.

**Show me** replays a win on a tree where you've lost. It's in that tree's place in the album, and in
any losing portrait of it. Watching never counts as winning or losing.

**Copy link** gives an address that holds the whole round, after its `#`, so no server keeps or even
sees it. If the browser won't copy it, it's shown for you to select. Whoever opens it watches the round,
and then has a fresh one on that tree. Browsers allow no sound before a gesture, so it's silent until
the first click, tap, Enter, Space or letter key. A link that's damaged, or isn't a finished round
within the limit, gives a fresh round on tree 1 and "That replay can't be played."

## Limits

- For ten seconds after any throw, even a lob that touches nothing, switching the breeze can loosen
  things, and enough of that brings the shoe down.
- Still air takes a while to come to rest, and until then the same throw can end differently.
- B may end a walk by a held A or D.
- The letter keys need a keyboard layout that types those letters.
- A pasted link, or Back to another tree, ends your round.
- Forward may not return to a link or a site that you went to with the album or a replay open.
- Back leaves the help open when it ends a replay, under the album if the replay began there.
- A first replay needs the connection, and without it says "That replay can't be played."
- The notice about storage may cover the tray until it's dismissed.
- Enter follows Next tree, and Space doesn't.

## The rules that it keeps

These are proved, by the claims in site/src/rules, most of them in round.stet. The proofs leave out
three things, which are only tested:

- The page: that it passes on your moves and the breeze's switch, draws the result, opens the portrait
  and saves your records.
- The physics: that a throw goes where you aim it, that branches slow down, and that no position or
  angle ever blows up into NaN ("not a number").
- The measuring of distances, directions and speeds.

Each rule says where else its proof stops.

- **Every thing is in exactly one place:** in hand, in flight, in the tree or on the ground. A throw
  moves only the chosen thing, and only out of your hand. As time passes, nothing leaves your hand,
  and nothing gets to it except from the ground.
- **A thing is in the tree only while branches support it.** In a fork, it has to be above the fork
  and between two arms that both slope upward, and touch both. Otherwise its laces, handle or tines
  have to be on a branch that's at most 11 units wide and droops by no more than about 44°, so the
  ball never hangs. It needn't be below that branch, so it can be tipped up over it for a few seconds.
  Touching means within 6 units, where the ball is 46 across. The rule is checked on every step, and
  whatever fails it falls. What's proved is that the check is exactly this rule, and that no round can
  be left with something that fails it.
- **What's left alone stays up.** While nothing is in the air, a thing whose branch is moving at no
  more than 30 units a second keeps all of its grip. It falls only if it has lost its support, or is
  too near another thing.
- **No fork ever holds two things,** and that goes for the rake too. Nothing gets from one perch to
  another but by flying there.
- **Once nothing has been in the air for two seconds, the middles of any two things in the tree are
  at least 30 units apart,** and so they are in the portrait of a lost round. The rake is left out,
  and can lodge across anything. The distance is checked on every step from then on, and something
  falls if it's too small. What's proved is that no settled round can be left with two that are nearer.
- **A nudge from another stuck thing is only ever sideways,** so it bears no weight, though it can
  hold a hanging thing out at a slant. The check for support never looks at other things.
- **What's on the ground is down there, and can be reached.** It lies on the lawn, between the houses.
  Once you pick it, she runs at least 2 units toward it on every step until she has it, or is told
  to do something else. She picks a thing up just when its middle is within 42 units of her, and sets
  off unasked if she's standing with empty hands. That a rolling ball stops for her is only tested.
- **The round is lost only when all five things are in the tree,** so never while one is in hand, in
  the air or on the ground. It's won exactly when all five are in hand. Once it's over, she stands
  still, and nothing more can be thrown or can fall.
- **A full tree does end the round,** after four seconds and no sooner, unless something falls first.
  Nothing that you do meanwhile hurries or delays that (promises.stet).
- **In still air no wind moves the tree.** With the breeze on, the wind depends only on how old the
  round is, so it comes back as if it had never stopped. That a breeze left on gives the rounds that it
  always did is only tested. That the same throw ends the same way in still air isn't proved, and isn't
  always so until the tree has come to rest.
- **A switch changes only the air.** It moves no branch or thing, and leaves the spot that she's heading
  for, the count and the clock as they were. The round also remembers that it has had still air, for the
  next rule.
- **Once a round has had still air, whatever stays in the tree loses no grip before the first throw, or
  once nothing has been in the air for ten seconds.** That nothing falls at those times is only tested,
  on one tree. In the ten seconds after a throw, switching can loosen things.
- **No step of a round hangs or panics,** and no throw, pick, walk or switch panics, short of a count
  that overflows 64 bits. Growing a tree isn't covered, but the tests grow all 999.
- **Each throw adds one to the count,** and nothing else changes it.
- **A win never makes a record worse,** or changes another tree's (records.stet).
- **A replay is the round that was played.** A finished round and its recording's ending have the same
  count and outcome, with every branch, every thing and the kid in the same spot (recording.stet). Each
  step that a replay shows, even after a cut, is the round that its moves so far give (reel.stet). So
  all the rules above hold in any replay, whoever wrote its link. That a real round's recording is
  always accepted and shown to its end, that its code reads back the same, and that the frame rate,
  the window and pausing make no difference, is only tested.
- **A round has a recording just if it's over and took at most 20 minutes,** and nothing is replayed
  unless it's a finished round within that limit.
- **No link hangs or panics the code that reads it,** leaving out one function of Stet's base32
  library. A link that tells her to walk to NaN or infinity is refused (codes.stet). No step of a replay
  hangs or panics either.
- **A win is stored only if it beats every readable win that was found for its tree,** and one is
  removed only after a better one has been stored (kept.stet). That the kept wins are all found, that a
  better win does get stored, and that two tabs can't overwrite each other's, is only tested.
- **Watching stores nothing.** The compiler checks that only Mute, Breeze and the end of your own round
  write to the browser's storage (app.stet). That your paused round is left as it was, but for a switch
  of the breeze, is only tested.

These are only tested.

- The check for support agrees with measurements that share none of its geometry, at points all
  round the limbs of straight and battered trees. Drawn rounds are measured in the same way.
- Branches bend, whip back, pass the shaking along and come to rest, even with something in a fork.
  A thing weighs its branch down, hits and shaking loosen it, and neither a neighbor's weight nor a
  steady breeze does. The breeze is tried on every tree's first shoe.
- In rounds that are left alone, every fall and every loss of grip has a cause that shows in the
  positions. So something can still fall a few seconds late: its branch may still be bouncing, or the
  breeze may tip a fork whose arm was all but level, or bring two things too near. After ten seconds
  nothing loses any grip, even if two things touch.
- Things that overlap nudge each other apart, and a hard swing carries past. Once the tree has
  settled, those that touch are slowed until they rest. Of two that stay too near, it's the newer that
  falls. Five throws that come near nothing else stick at recorded spots.
- Everything in the tree can be made out. That's read from the pixels of six pile-ups and ten
  portraits, where each thing is drawn at the place that the rules give. Eight of those are the rake's
  worst overlaps in 4,850 lost rounds. In a small window, the title and the tools fade while something
  is stuck behind them.
- A flight stays in the yard and ends, so nothing stays up by lying on a branch while "in flight".
  Whatever has fallen is fetched within three seconds, and can be thrown again.
- Each of the 999 trees fits the yard, starts with the shoe in it, and can be cleared in the breeze.
  The tests replay Show me's win for every one. Those wins were found by a search and are timed to the
  step, so they don't show that a tree is easy, or that it can be cleared in still air. A simulated
  player wins some of the first twelve and loses some.
- One press of Space never both presses a button and throws or pauses. It never presses a button just
  because that was clicked last, and every button can be reached and pressed with the keys alone.
- A held Escape, Enter or Space does what a short press does, in the yard, the help, the album and a
  replay. A held Escape also leaves your own portrait open after a replay.
- The shoe comes to rest in still air, and one winning throw wins there at each of three moments. The
  switch leaves your aim, outlasts a reload, and works if it can't be stored. A replay or a link has its
  round's air.
- A replay's cuts take out waiting and nothing else, and its portrait is the original, pixel for pixel.
- The album: what's kept and shown, ties, other tabs, rounds that are too long and refused storage.
  Links that are cut short, damaged or forged, and a refusal to copy one.
- Leaving the album or a replay that you began here, by Back, Escape or a button, keeps your round.
  Drawn visits, with Forward and reloads too, are compared with a model of the history.
- In forty windows from 320 pixels wide or 260 high, each tool has the same spot on trees 1, 2 and 999,
  and Mute and the help have theirs in a replay too. Every tool is whole, on the screen and uncovered.
- The page: drags, taps and keys, interrupted gestures, the tray, the narrator, records, the saved
  picture, the layout on a phone, and a few pixels of the drawing.

The tests see when there's sound and when there's none, but nobody has listened to it. That the page
never freezes was only measured by hand, with a full album, twelve rounds of 20 minutes on one page, and
a link of 2 MB. That link held it up longest, for a third of a second.

## The code

- site/src/rules has the game, with no vars or views. Start at round.stet. growth.stet and tree.stet
  make the tree and move it, flight.stet and hold.stet move things through it, support.stet says what
  may stay up, and crowding.stet keeps stuck things apart. recording.stet records a round and plays it
  back, reel.stet checks a recording and cuts its waits, codes.stet writes it as text, and wins.stet
  has Show me's wins.
- site/src/paint draws a round. It has no pictures to load.
- site/src has the page. game.stet holds your round and the breeze's switch, replay.stet the round that
  you're watching, and stage.stet says which is in the yard. controls.stet and keys.stet take the input.
  kept.stet stores what album.stet shows, links.stet makes and follows links, and layers.stet gives the
  album and a replay their steps in the browser's history.

The page uses Stet's look, icons, dialog and shortcuts. It leaves extra/data_table, since the album is
a page of pictures with nothing to sort or filter. It leaves toasts too, since what a portrait says
about storing or copying has to stay beside its buttons. None of the other parts has a job here.

The tests that win, lose or crowd a round use throws that were found by a search, in looking.tests,
masthead.tests, space.tests, album.tests, players.tests, crowding.tests, left_alone.tests,
recording.tests, still_air.tests, breeze.tests and wins.txt. A change to the physics will need new
ones, and wins.tests says how to find those for wins.txt. It would also spoil every kept round and link,
so raise the version in codes.stet.
