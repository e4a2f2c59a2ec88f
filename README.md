# Did You Do That?

This is a game about how much it takes before your own movement looks like someone else's. Five
little boxes wave mechanical fingers at their own off switches. One finger is following you, and the
other four are replaying things that you did earlier. You have to say which one is you.

As you get better, your finger lags, turns aside and mixes in ideas of its own. After 18 rounds,
which take about three minutes, a chart shows how much of that you could take. It's a toy, and not a
measurement.

## How to start and play

The game is a web page written in Stet, whose pages are experimental. It has been tried only in
Chromium. With Stet and Node 22.15 or later, run this here, and open <http://127.0.0.1:8080>.

    stet run --watch

The boxes stand on the *shelf*. Below it is the *bench*, which has a message, two dials and a round
pad. The dot on the pad is your *hand*, which you move with a mouse, a thumb or the arrow keys,
anywhere on the page. The circle that it can move in is its *reach*.

1. Press "Start", and wiggle until the ring around the pad is full. This is the *warm-up*, in which
   the boxes record how you move.
2. Press "Begin round 1". One box, the *obedient* one, now follows your hand. The other four are
   *decoys*.
3. Wiggle until the ring turns green, and watch the fingers. Then click a box or press its number,
   from 1 to 5. If you can't tell, click "No idea" or press 0.
4. Finding the obedient box is a *hit*, and any other answer is a *miss*. Press "Next round", and
   after round 18, "See your chart".

The rounds take turns on three *ladders*, each of which has ten steps of difficulty, called *rungs*.
One ladder adds *delay*, which makes your finger late. One adds *interference*, which turns it aside
and mixes in the box's own movement. The third adds both at once. Your *limit* on a ladder is the
rung that best separates your hits from your misses. The browser keeps your last ten games, which
are your *record*, so the chart sharpens as you play.

### An example

Say that in your first game, you find the box in rounds 1 to 9, miss it in rounds 10 to 15, and find
it in rounds 16 to 18. On each ladder, that's hits on rungs 1, 3 and 5, misses on 7 and 6, and
another hit on 5. So all three limits are rung 5, and "Copy result" gives you this, under your rank.

    Did You Do That? Prime suspect
    🟩🟩🟩⬛⬛🟩 Delay: 1s
    🟩🟩🟩⬛⬛🟩 Interference: 40%
    🟩🟩🟩⬛⬛🟩 Both at once: 0.7s with 30%

## The rules

### Your hand

The hand goes by how far the pointer travels. It stops at the edge of its reach, and comes back as
soon as the pointer does. While you push outward there, the hand counts as resting, so that time
isn't recorded or counted as movement. The pad says that you're at the edge, until you come back or
for 0.7 seconds after the last push.

The reach is about 290 pixels across. If the pointer goes to and fro over more than that in the
warm-up, in any direction, the reach is 1.4 times that width until the next warm-up. A single trip
doesn't widen it, and nor do the arrow keys, which cross any reach in the same time.

On a touch screen, the travel of every touch moves the hand, and landing or lifting doesn't. So the
shelf can't be zoomed or scrolled. The chart can, and its zoom is undone for the next game. Lift any
resting thumb before you tap, since the browser sends no click while it's down.

The hand moves only when you move it. After you leave the page in any way, open the browser's menu
or use a Mac's Command key, it ignores where the pointer went meanwhile, and any key that's no
longer down. A key that you held throughout may need pressing again.

### The boxes

The warm-up records three seconds of movement, as if you'd had its final reach all along, and waits
for any sweep that's still widening the reach. Each scored round is recorded too. In each round,
every box has a *routine*, which is an altered replay of one of the last four recordings. A replay
that has jiggled on one spot for a second skips the rest of the jiggle, and dashes off.

A decoy keeps to its routine, at your *usual speed*, which is your hand's average while it's moving.
So moving much faster or slower than usual gives the obedient box away. The usual speed is taken to
be at least about 45 pixels a second, and at most about 2,850. These speeds, and the pixels
under "What is proved", are for the narrowest reach, and grow in step with it.

The obedient box keeps to its routine until you first move, and then follows you. At 40%
interference, your movement is turned by 40° and mixed 60 to 40 with that routine. The stated delay
leaves out your screen's own, and about 30 ms of smoothing.

On rungs 1 and 2, the obedient box stops for as long as you do. From rung 3 up it *bluffs*, by going
back to its routine when your hand rests, which is 0.15 seconds of stillness. If it has a delay, it
sees the rest coming. It gives up at most the last 0.1 seconds of the hand's glide to a halt, and is
already drifting when the rest reaches it.

### Picking

The fingers wave for ten seconds, and you can pick at any time, or afterward. Only your first pick
counts. A press that strays by more than 16 pixels is a wiggle, and picks nothing.

A pick is scored only once the ring is green. That takes 1.2 seconds of movement that has got
through the delay, and that strays at least 40% of the way from the middle to the edge. An unscored
round is played again on the same rung.

"No idea" is a pick like any other, and is there from the start of a round until it's decided. It
counts as a miss everywhere, and the record doesn't tell it from a wrong box. The page shows which
box was yours, with no groan or chime.

### The ladders

The top rungs are a delay of 2s, interference of 80%, and 1.4s with 60%. A miss drops one rung. A
hit climbs two just after another hit, and one just after a miss.

With no record, each ladder starts on rung 1, and a hit in its first round climbs two. With a
record, it starts on its limit over all the kept games, or on rung 1 if that's 0, and a hit in its
first round climbs one. A game goes by the record as it was when round 1 began.

### Limits

A rung *explains* the hits at or below it and the misses above it. The limit is the rung, from 0 to
10, that explains the most, and a tie goes to the lowest. But if rung 1 wasn't played, and 0 ties
with a rung on which you found the box, the limit is the lowest such rung. That goes for one game,
for several together, and for where a game starts.

A limit of 0 reads "under" the lowest rung that was played. Even as "under 1.6s", it still counts as
0 for the rank, for all that's drawn, and for where a game starts.

A limit's *range* runs from the lowest to the highest rung, from 0 to 10, that explains at most one
answer fewer than the limit does. It's drawn as a band and said beneath the limit, unless it's a
single rung. It's a rough guide, and your real limit may well be outside it.

### The last screen

The last screen shows one kept game, with the kept one before it, or "All games", which pools their
answers. A finished game opens on itself, and "Your record" opens on All games. The score, the rank,
the small print and "Copy result" follow what's shown. All games is copied with a line such as "Over
2 games", and no squares.

The chart has a *mark* for each rung that was played, with a tip for the pointer or for Tab that
gives its difficulty and its score. A mark with both hits and misses is a pie, which is green in
proportion to its hits, though neither slice is ever under a twelfth. When no mark or outline is
above rung 5, the axes end at 1s and 40%, and the bands at rung 5.

With two or more games, a *plot* shows each one's own limits, oldest first. You can choose a game
there with a click, a tap or the arrow keys.

### The record

The record has your last ten finished games, from all the browser's tabs. It begins with the two
games that an older version of the page kept, and once it has been saved, a tab that still has that
version open can't add to it or harm it.

"Forget this game" asks, removes the game that's showing, and leads to All games, or to the first
screen if none is left. If another tab removes a game while it's showing, it stays on the screen as
"No longer in your record", and forgetting it then removes nothing.

A "Guest game" goes as if there were no record, is marked from its warm-up to its chart, and is
never saved. On that chart, "Play again" is another guest game, and "Your record" leads back.

A game can be lost in four ways.
- A reload loses a game that's in progress.
- If a save fails, as when the browser's storage is full, the page warns you. That tab may need a
  reload before it can save again, which loses the games that it couldn't save.
- A record that can't be read is taken as no record, with no warning, and the next game starts a
  new one.
- Of two saves within a few milliseconds, one could be lost, since a browser has no lock on this
  storage.

### Windows, fonts and colors

The shelf and the bench fit any window that's at least 568 by 270 or at least 320 by 560, with a
mouse or with touch, and with any default font up to 24 pixels. The boxes shrink to the height
that's left for them, but their name plates keep their size. Other words shrink only where they have
to, and never below their size with a 16-pixel default, so at 1280 by 800 they stay large.

The last screen scrolls, and keeps the font that you chose. At 390 by 760, the rank and the whole
chart show without scrolling.

With forced colors, as in a contrast theme, the chart and the plot keep their usual colors and
backgrounds. The bar that shows a round's time takes the theme's colors, and so do the lamps that
count the rounds. A hit's lamp is then a disk, a miss's is a dash, and a round to come has a ring.

## What is proved, and what is only tested

What's *proved* holds for every input, and what's *tested* has been tried on some. These things are
proved, and none depends on a check at run time, except that a saved record is checked as it's read.

- **Exactly one box responds.** Nothing that the hand does in a round affects a decoy, or which box
  obeys. Until a pick is scored, the obedient box is posed like any other, apart from its finger.
  That depends only on its routine and on the hand, late by exactly the delay, except for seeing a
  rest coming. It decides to bluff only as "The boxes" allows, and if it has a delay, in time.
- **Each round has fresh routines.** They use the game's next random numbers, one of the last four
  recordings each, and an angle within 20° of the round's own turn.
- **Decoys keep moving.** In every 10 ms, each goes as far as counts as a movement of the hand,
  which is about half a pixel. In every two seconds, it strays a tenth of the reach's radius.
- **Decoys go at your usual speed,** give or take a quarter of a second's worth, which is 2.5% over
  a round, with each step rounded to a ten-thousandth of the radius. That speed is the average over
  the last four recordings, and a round is never timed as faster than the hand's top speed.
- **The reach holds.** Neither moving the hand nor putting it back in the middle changes it.
- **A round gives at most one answer.** A pick is scored exactly when it's the first and enough
  movement has been counted, and is then a hit exactly when it's the obedient box, so "No idea"
  never is. The answer that you're told is recorded on the rung that was played, and then stands.
- **Too little movement is unscored,** and changes neither the answers, the recordings nor the rung.
  Under 1.2 seconds or under 40% is always too little. Moving for 1.2 seconds at 86 pixels a second
  or more is always enough, once that has got through the delay and strayed 40.3%.
- **The ladders take turns,** and start as "The ladders" says, given the earlier answers.
- **Limits and ranges are just as "Limits" says,** and a limit lies within its range. Nobody is
  credited with a rung on which they never found the box, and someone who never missed is credited
  with their hardest. Someone who didn't play rung 1 gets 0 only if they have more misses than hits
  up to and including each rung on which they found the box.
- **Each answer is counted once.** Pooling gives just the kept games' answers. Each rung that was
  played gets one mark with the right counts, the angle that's worked out for a pie follows its rule
  to within a degree, and the axes reach every mark and limit.
- **No other game leaves the record in memory.** Adding a game drops only the oldest of ten, and
  forgetting one removes only that one. On Stet's experimental model of a page, only those two and
  the Mute button write to storage, and a game is forgotten only after a yes.

Everything else is only tested. That includes the input, the clock, the warm-up, all that's drawn,
said or heard, and that nothing panics. It also includes these.

- The obedient finger really follows the hand, is turned and mixed as stated, and drifts off when it
  bluffs, though a drift can begin slowly. Every box has its turn at obeying, and the routines
  differ, resemble their recordings and stay within reach.
- A steady hand is matched at its own speed. After a wide, straight sweep, decoys go within 10% as
  far as the pointer, though they can be about 12% faster or slower than the obedient finger.
- The ring turns green just when a pick would be scored, even for a slow hand. Nothing replaces the
  reach during a game, and each answer moves its ladder as far as it should.
- Each screen and each new game is given the right answers, and the score, the rank and the copied
  result are right. A test plays a whole game by watching the fingers, and reads the chart back.
- A finished game is saved once, and a guest's never. The others survive each save, even from other
  tabs, and the one that's forgotten is the one showing.
- The shelf fits 23 named windows and 40 random ones at each stage, in the machine's own typefaces.
  A wider typeface may need more room.

Touch, forced colors, and ways of leaving the page other than Back and Forward are simulated in the
tests. None can see the chart's zoom being undone, so that was tried by hand, on an emulated phone.

## Working on it

    stet test --scripts    # runs the tests, which need Chromium
    stet prove             # checks the proofs
    stet release           # writes the site to site/dist

The rules are in site/src/rules, which knows nothing about the page. In site/src, game.stet has the
state and the clock, controls.stet has the input, and history.stet has what's saved. The other files
are mostly views, each beside its style sheet and its tests. site/layouts.css names the layouts.

Page tests open the page by opening.tests, play it by playing.tests, and read it by watching.tests.
The scripts in test/ do what a page test can't, such as setting the default font. Any window that
has to fit belongs in test/fit.mjs, and slow/fit.sh runs that on twenty times as many random ones.

The page uses Stet's look, icons, tabs, dialog, tooltips and floating panel. It leaves out
widgets/shortcuts, since the arrow keys are held, and the only other keys are the numbers it shows.
