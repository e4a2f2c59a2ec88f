# Did You Do That?

Five useless machines wave mechanical fingers at their own off switches. One finger is following
your hand. The other four are replaying things that you did earlier. Which one is you?

Wiggle anywhere on the page, with a mouse, a thumb or the arrow keys. Watch, and then click a box or
press 1 to 5. As you get better, your finger lags by up to two seconds, turns aside, and mixes in
ideas of its own. After 18 rounds, which take about three minutes, a chart shows how much of that
you could take before your own movement looked like someone else's.

    stet run --watch    # serves it at http://127.0.0.1:8080
    stet test           # needs Node 22.15 or later, and Chromium
    stet prove
    stet release        # writes the site to site/dist

It's written in Stet, whose pages are experimental. It has been tried only in Chromium.

## An open question

Should a box bluff while the pointer sweeps on past the edge of the hand's reach? Today it does (see
below), so very wide sweeps make a round harder than its dials say. The alternative is for the finger
to wait at the edge. No decoy ever stops, so pushing against the edge would then give the box away
at any delay. A longer reach would make it rarer, at the cost of bigger moves on a phone.

## How a game goes

- Your hand is the dot on the round pad. It goes by how far the pointer travels, and its reach is a
  circle about 290 pixels across. It stops at the edge, and comes back as soon as the pointer does.
- While you push outward against that edge, with the pointer or a key, your hand counts as resting.
  That time isn't recorded or counted as movement, and a box that bluffs will do so. If you sweep 800
  pixels to and fro every 1.7 seconds, the hand rests for nearly half of the time.
- A warm-up records three seconds of your movement. Each scored round is recorded too, and the
  decoys draw on the last four recordings, so they pick up your tricks.
- The fingers wave for ten seconds. You can pick at any time, or afterward.
- Rounds take turns on three ladders of ten rungs: delay (up to 2s), interference (up to 80%), and
  both at once (up to 1.4s with 60%). A hit climbs two rungs, or one just after a miss, and a miss
  drops one.
- At 40% interference, your movement is turned by 40° and mixed 60 to 40 with the box's own routine.
- Your box keeps to its own routine until you first move. From the third rung up it also bluffs, by
  going back to that routine when your hand rests. Otherwise holding still would beat any delay.
- Your limit on a ladder is the rung that best separates your hits from your misses. It rests on six
  answers, so it's a toy and not a measurement. The stated delay leaves out your screen's own, and
  about 30 ms of smoothing.
- The browser keeps your last two finished games. A reload loses one that's in progress.

## The rules that it keeps

The rules are in site/src/rules, which knows nothing about the page. The proofs are about that code,
for calls that return. What the page draws from it, and how input reaches it, are only tested.

**Exactly one box responds to movement made during the current round.**
- Proved: a tick of a round changes neither which box is obedient nor any routine, and two rounds
  with the same deal show the same four decoys, however differently the hand moves.
- Only tested: that the fifth finger does respond at every delay and interference, and that it's
  late, turned and mixed by the stated amounts.

**Decoys keep moving when the hand stops.**
- Proved: a decoy moves in every tick of a round, by at least the distance that counts as a movement
  of the hand.

**Decoys are matched to the player's usual speed,** which is their average while they're moving.
- Proved: the strides that a decoy is allotted over ten seconds add up to within 2.5% of the speed
  that it's given.
- Only tested: working out that speed, and that the path really covers that distance, to within 4%.

**A round with too little movement is left unscored.** Enough is 1.2 seconds of movement that has
got through the delay, and that strays at least 40% of the hand's reach from where it began.
- Proved: a pick is scored exactly when it's the round's first and enough movement has been counted,
  and it's then right exactly when it's the obedient box. An unscored pick changes neither the
  results nor what the decoys remember. A hand that stays in one small patch is never scored, and nor
  is a pick that comes before 1.2 seconds could have got through the delay.
- Only tested: that real wiggling does get counted, and that an unscored level is dealt again.

**The chart is fair to the answers.**
- Proved: no other limit would explain more of a ladder's answers, nobody is credited with a rung on
  which they never found the box, and someone who never missed is credited with their hardest rung.
- Only tested: sorting the answers by ladder, and the chart's marks, outline and words. A page test
  plays a whole game by watching the fingers, and reads the chart back.

## The page's parts

game.stet has the state and the clock, controls.stet has the input, and the other files in site/src
are mostly views, each beside its style sheet. The page uses Stet's look and icons. It leaves out
widgets/shortcuts, since the arrow keys are held and not pressed, and the only other keys are the
numbers that are shown on the boxes. It leaves out widgets/tooltips, since the only tips are the SVG
titles on the chart's marks, and it has no table or dialog.
