# Did You Do That?

Five useless machines wave mechanical fingers at their own off switches. One finger is following
your hand. The other four are replaying things that you did earlier. Which one is you?

Wiggle anywhere on the page, with a mouse, a thumb or the arrow keys. Watch, and then click a box or
press 1 to 5. If you can't tell, click "No idea" or press 0. As you get better, your finger lags by
up to two seconds, turns aside, and mixes in ideas of its own. After 18 rounds, which take about
three minutes, a chart shows how much of that you could take before your own movement looked like
someone else's. The browser keeps your last ten games, so the chart sharpens as you play.

    stet run --watch       # serves it at http://127.0.0.1:8080
    stet test --scripts    # needs Node 22.15 or later, and Chromium
    stet prove
    stet release           # writes the site to site/dist

It's written in Stet, whose pages are experimental. It has been tried only in Chromium.

## How a game goes

- Your hand is the dot on the round pad. It goes by how far the pointer travels, and its reach is a
  circle about 290 pixels across. It stops at the edge, and comes back as soon as the pointer does.
- On a touch screen, the travel of every touch moves the hand, and landing or lifting doesn't. So
  the shelf can't be zoomed or scrolled. The chart can, and its zoom is undone for the next game.
  No test can see that zoom, so it was tried by hand, in Chromium's emulation of a phone.
- However you leave the page and return, a key that's no longer down moves nothing, and nor does
  the way that the pointer went meanwhile. The same goes for the browser's menu and a Mac's Command
  key. A key that you held throughout may need pressing again.
- A tap needn't count while another touch rests, and it doesn't, since the browser sends no click
  then. Lift your thumb to pick a box or press a button.
- If the pointer goes to and fro over more than 290 pixels in the warm-up, in any direction, the
  reach becomes 1.4 times that width, and stays so until the next warm-up. A single trip doesn't
  widen it, and nor do the arrow keys, which cross any reach in the same time.
- While you push outward against the edge, with the pointer or a key, your hand counts as resting.
  That time isn't recorded or counted as movement, and a box that bluffs will do so. So sweeping
  wider than you did in the warm-up still loses movement. The pad's caption says that you're at the
  edge, until you come back or for 0.7 seconds after the last push.
- A warm-up records three seconds of your movement, as if you'd had the fitted reach all along. If
  a sweep is still widening the reach by then, it waits for that to end. Each scored round is
  recorded too, and the decoys draw on the last four recordings, so they pick up your tricks.
- A replay that has jiggled on one spot for a second skips the rest of the jiggle, and dashes off.
- The fingers wave for ten seconds. You can pick at any time, or afterward. A press that strays by
  more than 16 pixels is a wiggle, and picks nothing.
- "No idea" is a pick too, and is there from the start of a round until its verdict. It counts as a
  miss everywhere, and the record doesn't tell it from a wrong box. The page then shows which box
  was yours, with no groan or chime. Like any pick, it's unscored until the ring is green.
- Rounds take turns on three ladders of ten rungs: delay (up to 2s), interference (up to 80%), and
  both at once (up to 1.4s with 60%). With no record, each starts on rung 1. A hit climbs two rungs,
  or one just after a miss, and a miss drops one.
- With a record, each ladder starts on its limit over all kept games, or on rung 1 if that's 0. A
  hit climbs one rung, or two just after another hit, and a miss drops one. Which way a game goes,
  and where it starts, are fixed when round 1 begins.
- At 40% interference, your movement is turned by 40° and mixed 60 to 40 with the box's own routine.
- Your box keeps to its own routine until you first move. From the third rung up it also bluffs, by
  going back to that routine when your hand rests, which is 0.15 seconds of stillness. Otherwise it
  would stop for as long as you did.
- Moving much faster or slower than usual gives the box away, since the decoys keep to your usual
  speed.
- A box that bluffs and has a delay sees a rest coming. It gives up the end of the hand's glide to
  a halt, which is 0.1 seconds at most, and is already drifting when the rest reaches it.
- Everything at the shelf fits any window that's at least 568 by 270 or at least 320 by 560, with a
  mouse or with touch. The boxes shrink to the height that the header and the bench leave them.
- Those windows fit with any default font up to 24 pixels. Where they have to, the words at the
  shelf shrink, but never below the size that they have with a 16-pixel default. Where there's room,
  as at 1280 by 800, they stay large. The last screen scrolls, and keeps the font that you chose.

## The chart and the record

- Your limit on a ladder is the rung that best separates your hits from your misses. A game gives it
  just six answers, so it's a toy and not a measurement. The stated delay leaves out your screen's
  own, and about 30 ms of smoothing.
- A rung explains the hits at or below it and the misses above it. The limit is the rung, 0 to 10,
  that explains the most, and a tie goes to the lowest. But if a ladder's answers include none on
  rung 1, and 0 ties with a rung on which you found the box, the limit is the lowest such rung. That
  goes for each kept game, for All games, and for where a game starts.
- A limit of 0 reads "under" the lowest rung that was played. Whatever it reads, even "under 1.6s",
  it still counts as 0 for the rank, the chart, the plot and where a game starts.
- A limit's range runs from the lowest to the highest rung, 0 to 10, that explains at most one
  answer fewer than the limit does. It's drawn as a band and said beneath the limit, unless it's a
  single rung. A range is a rough guide, and your real limit may well be outside it.
- Each mark on the chart has a tip with its level and its score, for the pointer or for Tab.
- A mark with both hits and misses is a pie, which is green in proportion to its hits. Neither
  slice is ever less than a twelfth of it.
- When no mark or outline is above rung 5, the axes end at 1s and 40%, and the bands at rung 5.
- At 390 by 760, the rank and the whole chart show without scrolling.
- With forced colors, as in a dark or a light contrast theme, the chart and the plot keep their
  usual colors and backgrounds. The lamps and the bar that shows a round's time take the theme's. A
  hit's lamp is a disk, a miss's is a dash, and a round to come has a ring.
- The browser keeps your last ten finished games, from all its tabs, beginning with the two that
  the page used to keep. A reload loses a game that's in progress. Once a record has been saved, a
  tab that still has the old page open can't add to it, or harm it.
- If a save fails, as when the browser's storage is full, the page warns you. That tab may then need
  a reload before it can save again, and the reload loses the games that it couldn't save.
- The last screen shows one kept game, with the kept one before it, or "All games", which pools
  their answers. A finished game opens on itself, and "Your record" on All games. The score, the
  rank, the small print and "Copy result" follow what's shown. All games is copied with a line such
  as "Over 2 games", and no squares.
- With two or more games, a plot shows each one's own limits, oldest first. Choose a game there with
  a click, a tap or the arrow keys.
- "Forget this game" asks, removes the game that's showing, and leads to All games, or to the first
  screen if none is left. If another tab removes a game while it's showing, it stays on the screen
  as "No longer in your record", and forgetting it then removes nothing.
- A guest game goes as if there were no record, is marked from its warm-up to its chart, and is
  never saved. On that chart, "Play again" is another guest game, and "Your record" leads back.

## The rules that it keeps

The rules are in site/src/rules, which knows nothing about the page, and site/src/staging.stet says
how each box is posed in a round. Nearly all the proofs are about that code. For every rule below,
these are only tested: how the pointer and the keys move the hand, which answer a button or a key
gives, the clock, the warm-up, what's saved, all that's drawn, said or heard, and that nothing
panics. No rule depends on a check at run time, except that a saved record is checked as it's read.

A *tick* is 10 ms of the game. A box's *routine* is the replay that it performs if left alone, and a
*deal* is a round's five routines and the choice of which box obeys. The other four are *decoys*.

**Exactly one box responds to movement made during the current round.**
- Proved: the deal doesn't change during a round, and nothing that the hand does in it affects a
  decoy. Until a pick is scored, the obedient box is posed like any other, apart from where its
  finger is.
- Proved: the obedient finger depends only on the hand, late by exactly the delay, and on its own
  routine. It uses the hand's newer movement only to see a rest coming.
- Proved: it decides to bluff only on the third rung and up, and only during a rest or the 0.1
  seconds before one. If it has a delay, it decides before the rest reaches it.
- Only tested: that the finger really does follow the hand, is turned and mixed by the stated
  amounts, and drifts off when it bluffs. A drift can begin slowly, if the routine happens to be
  coming to meet the finger.

**The reach never changes once round 1 has begun.**
- Proved: neither moving the hand nor putting it back in the middle changes its reach.
- Only tested: that the warm-up fits the reach as described, and that nothing else replaces it.

**Each round is a fresh deal of altered recordings.**
- Proved: each deal uses the game's next random numbers. For each routine it chooses one of the last
  four recordings, and an angle within 20° of the round's own turn.
- Only tested: that deals do differ, that every box has its turn at obeying, and that the paths
  really are turned, mirrored and shaped like their recordings, and stay within reach.

**Decoys keep moving when the hand stops.**
- Proved: a decoy moves in every tick of a round, by at least as much as counts as a movement of the
  hand. At the narrowest reach, that's about half a pixel of the pointer's travel.
- Proved: whatever was recorded, in every two seconds of a round a decoy gets a tenth of the reach's
  radius away from where it was at their start.

**Decoys are matched to the player's usual speed,** which is the hand's average while it's moving.
A hand that's slower than about 45 pixels a second, or faster than about 2,850, is taken to go at
that speed. These and the other speeds here are for the narrowest reach, and grow in step with it.
- Proved: the usual speed is the average over the last four recordings, which leave out pauses. Each
  scored round becomes the newest recording, and is never timed as faster than the hand's top speed.
- Proved: at every tick of a round, each decoy's finger has gone as far as the usual speed would
  take it, give or take a quarter of a second's worth. Over ten seconds, that's 2.5%. Each step is
  measured to the nearest ten-thousandth of the reach's radius.
- Only tested: that a steady hand is matched at just its own speed. After a wide, straight sweep,
  decoys go as far as the pointer, give or take 10%. They can be about 12% faster or slower than the
  obedient finger, since three seconds is a small sample, and a sweep's first stroke can be cut
  short at the edge.

**A round with too little movement is left unscored.** Enough is 1.2 seconds of movement that has
got through the delay, and that strays from the middle by at least 40% of the way to the edge.
- Proved: a pick is scored exactly when it's the round's first and enough movement has been counted,
  and it's then right exactly when it's the obedient box. An unscored pick changes neither the
  results nor what the decoys remember, and the same level is dealt again.
- Proved: a round with under 1.2 seconds of movement, or that strays under 40%, is never scored. A
  pick is always scored once 1.2 seconds of movement at 86 pixels a second or more has got through
  the delay, and has strayed 40.3%.
- Only tested: what happens between those two, as with a slower hand, and that the ring turns green
  just when a pick would be scored.

**"No idea" never counts as a hit. A round gives at most one answer, and the first one stands.**
- Proved: "No idea" is scored just when a box would be. It then adds one miss at the round's level,
  and the decoys learn from the round. It never adds a hit.
- Proved: once a round has its verdict, no further pick of either kind changes anything, and the
  passing of time changes neither the verdict nor the answers.
- Only tested: that it's saved as any other miss is, so that kept games read as before.

**The chart is fair to the answers.**
- Proved: the verdict on a pick is the answer that's recorded, at the level that was played, and the
  ladders take turns.
- Proved: no rung explains more of a ladder's own answers than its limit, and a tie goes as is said
  above. Someone who never missed is credited with their hardest rung.
- Proved: someone who didn't play rung 1 gets a limit of 0 only if, up to and including each rung on
  which they found the box, they have more misses than hits.
- Proved: each level that was played gets just one mark, with the right numbers of hits and misses.
  The axes reach every mark and limit.
- Proved: the angle that's worked out for a green slice is the hits' share to within a degree,
  except that it leaves each kind at least a twelfth of the mark.
- Only tested: how far each answer moves its ladder, the score, the rank and the copied result. A
  page test plays a whole game by watching the fingers, and reads the chart back.

**In every view, a limit lies within its range, and nobody is credited with a rung on which they
never found the box.**
- Proved: both hold for any list of answers, whether it's one game's or several games'. A range's
  ends explain at most one answer fewer than the limit, and every rung beyond them explains less.
- Only tested: that each view is given the right answers.

**All games counts every answer of every kept game exactly once, and nothing else.**
- Proved: the pooled answers are the kept games' answers, one game after another.
- Only tested: that those are what All games shows, and that no game joins the record twice, whether
  it has just been finished or is one of the two that the page used to keep.

**Only finishing a game of your own, or forgetting one, changes the record.**
- Proved, of the list of games in memory: adding one keeps all the others, except the oldest of ten.
  Forgetting one removes that game and no other, however alike they are, or nothing if it has
  already gone.
- Proved, on Stet's experimental model of a page: nothing writes to the browser's storage but adding
  a game, forgetting one and the Mute button, and a game is forgotten only after a yes.
- Only tested: that your other games survive each save, including those from other tabs, that a game
  is added when you finish it and never for a guest, and that the one that's forgotten is the one
  showing.
- Games can still be lost. A saved record that can't be read is taken as no record, with no warning,
  and your next game starts a new one. And of two saves within a few milliseconds, one could be
  lost, since a browser has no lock on this storage.

**A game starts where the record left off.**
- Proved: given some earlier answers, each ladder starts on its limit over them, or on rung 1 if
  that's 0. Those answers don't change during the game.
- Only tested: that they're the record's as round 1 begins, and that a guest's game has none.

**In the windows and fonts above, nothing at the shelf is cut off or covered.**
- Only tested: test/fit.mjs tries each stage, with touch and with a mouse, in 40 windows that are
  drawn at random, with default fonts from 9 to 24 pixels. slow/fit.sh tries twenty times as many.
  Both use the typefaces of the machine that runs them, and a wider one may need more room.

**With forced colors, you can make out the chart, the plot, the lamps and the bar.**
- Only tested: test/contrast.mjs measures each kind of shape against what's behind it, in Chromium's
  own dark and light themes.

**Your hand moves only when you move it.**
- Only tested: test/leaving.mjs goes Back and Forward in Chromium. For another window, a locked
  screen, the browser's menu and the Command key, it sends the events that a browser would.

## The page's parts

game.stet has the state and the clock, controls.stet has the input, history.stet has what's saved,
and the other files in site/src are mostly views, each beside its style sheet. The page uses Stet's
look and icons, widgets/tabs to choose a game, widgets/dialog to ask before forgetting one, and
widgets/tooltips for the chart's marks. That hides its tip at any scroll, so widgets/floating stands
in when Tab scrolls to a mark. It leaves out widgets/shortcuts, since the arrow keys are held and
not pressed, and the only other keys are the numbers that are shown on the boxes and on "No idea".
It has no table.

The scripts in test/ drive the built page through test/browser.mjs, since a page test can't set the
default font, force colors, or come back to a page that the browser has kept.
