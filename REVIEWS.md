# Reviews

## 2027-01-09, at 41d44fd

One bug, in the layout. I found no wrong answer, no panic, and no game lost in ordinary use.

### What I tried

All of it was on the built page in Chromium, mostly with its frames stepped by a script. Touch was
emulated, and no real phone was used.

- The ticket's six cases, though the copied result came from a stored game. Eleven games in a row,
  and a chart with all thirty marks.
- "No idea" twice, after time's up, with Enter held, with a double click or tap, and with a press
  that leaves the button and comes back.
- Slow, fast, wide and still hands, and a warm-up with ten minutes of jiggling.
- Two tabs that forget the same game or the last one, full storage, and a record that's cut short.
- 294 window sizes at seven points in a game, with a mouse and with touch, before and after the
  ticket. "No idea" covered nothing, and never moved the shelf.

### Bugs

**1. In some upright windows the bench is cut off, and a thumb can't scroll to it.**
- Input: on a touch screen of 540 by 720, start a game and begin round 1.
- Right answer: everything shows. README.md says that the shelf and the bench fit a window as small
  as 320 by 560, and that a touch can't scroll the shelf.
- What it did: the page is 771 pixels tall. The pad's caption is wholly off the screen, so "Bigger
  moves!" and "You’re at the edge" are never seen. So are the words "Delay" and "Interference", half
  of each dial's reading, and the bottom of the ring. Dragging doesn't scroll. After a tap on "Play
  again" from a scrolled chart, it's the top 51 pixels that are lost instead.
- It happens in upright windows about 390 to 640 wide and 660 to 820 tall, and is worst in those
  that are wide for their height. The page is too tall by 22 pixels at 412 by 660, 34 at 430 by 660,
  69 at 480 by 660, 91 at 540 by 680 and 41 at 640 by 800. All those widths fit at 659 tall.
- With touch, 568 by 270 is also 4 pixels too tall, though I saw nothing cut off there.
- It's older than the "No idea" ticket.

### For the owner to decide

- **"No idea" before the ring is green isn't a miss.** At a 2s delay, I circled for three seconds
  and pressed 0. That got "Too little to go on", and the round was unscored. README.md says so, and
  it follows the spec, but the ticket says that "No idea" counts as a miss. Someone who gives up
  quickly on a long delay is dealt that level again, and the chart never hears of it.
- **A record that can't be read is dropped without a word.** I cut the last nine characters off a
  saved record of three games. The page opened as if it had none, and the next game became "Game 1
  of 1". The old text stays under the key `did-you-do-that-record.unread`, where the page never
  looks. I found no way for the page itself to damage a record.
- **A long, timid warm-up gives the box away.** After ten minutes of a 12-pixel jiggle and then wide
  sweeps, round 1's decoys went 28% as far as the obedient finger, since the jiggle counts toward
  the usual speed. A very slow hand, of about 30 pixels a second, stands out the other way, with
  decoys that go 1.5 times as far. README.md gives both rules.
- **The chart's key calls "No idea" "Fooled".** After 18 rounds of "No idea", every mark is "Fooled",
  and the small print still says that one guess in five is lucky.

## 2027-01-09, second review, at 1378d41

Three bugs, each of which needs an unusual action or browser setting. I found no wrong limit, no
panic, and no saved game lost. The code hasn't changed since the review above, so its bug is open.

### What I tried

All of it was on the built page in headless Chromium. Touch, the pen and high contrast were emulated.

- The real clock, with the processor up to 20 times slower. A round still took ten seconds, and a 2s
  delay measured 2.0s.
- Rounds by keyboard alone, keys held between rounds, Back and Forward, a pen, a cancelled touch, a
  phone turned during a round, and "Copy result" on the browser's clipboard.
- Nine kinds of hand, such as flicks, shakes and tapped arrow keys, starting each ladder on rungs 1,
  6 and 10. The decoys kept moving, stayed in reach, and went within 10% of the hand's speed.
- All 704 ways that a ladder can go, as stored games, singly and pooled in tens. The delay limit and
  its range always matched my own working of README.md's rules.
- Blocked storage, and a failed save followed by games and Forget in another tab.
- High contrast, reduced motion, larger fonts, and about 2,000 random actions in two tabs.

### Bugs

**1. An arrow key sticks if it's down when you leave by Back, and the mouse then hardly works.**
- Input: open the game from another page. In round 1, hold the left arrow, go Back, let go of the
  key, and go Forward. The game is where it was. Press 0 and then Enter, and touch nothing.
- Right answer: the hand rests in the middle, since nothing is moving it. It does so if the key is
  let go before Back.
- What it did: in round 2 the hand went to the left edge by itself, and the pad said "You’re at the
  edge". A 180-pixel wiggle then moved the dot across 8% of the pad, in place of 63%. It lasts until
  that key is pressed again, and nothing says so.

**2. In a dark high-contrast theme, the chart's axes can't be read.**
- Input: with forced colors and a dark scheme, as in Windows' contrast themes, open "Your record".
- Right answer: the axes can be read, since the chart is how the spec has the result shown.
- What it did: the axes' numbers, "Delay" and "Interference" are #1b1720 on black. The limits in
  words are fine.
- With forced colors of either scheme, the bar that shows a round's time is gone too. In the light
  scheme, the plot's "Both at once" line is cream on white.

**3. With a larger font, the fingers can be off the screen, and a thumb can't scroll to them.**
- Input: set the browser's default font size to 24 pixels. On a touch screen of 568 by 270, start a
  game and begin round 1.
- Right answer: the shelf shows, or can be reached. README.md says that this window fits.
- What it did: the page is 484 pixels tall and scrolled to the bottom, with all five boxes above the
  screen. Dragging doesn't scroll, so the round can't be played.
- At 844 by 340 the fingers wave in and out of sight, and at 390 by 760 the bottom 94 pixels are
  lost. With a 20-pixel font, the two sideways windows are 79 and 45 pixels too tall.

### For the owner to decide

- **A good player's uneven game gets the lowest rank.** Starting on rung 9, yyynnn finds the box at
  1.8s, 2s and 2s, and then misses at 2s, 1.8s and 1.6s. That reads "under 1.6s" and "Could be 0s to
  2s". On all three ladders it's "Innocent bystander", as for someone who never found the box. It
  follows README.md, since a tie goes to the lowest rung, even one that wasn't played.
- **A limit's words can disagree with its range.** A perfect first game reads "at least 2s", and
  under that, "Could be 1.8s to 2s". A first game of ynynnn reads "under 0.2s" and "Could be 0s to
  0.4s". Of the 704 ways that a ladder can go, 103 are like these.
- **After a failed save, a tab can stay unable to save.** I finished a game with storage full, made
  room, and played two games in another tab. The first tab never showed those, and couldn't save its
  next game either. The other tab's games were safe. The page does warn that it couldn't save, but
  it lists the unsaved games as part of the record, and doesn't say that it needs a reload.
- **A touch can't get a mark's tip,** by a tap or a long press. README.md promises it only "for the
  pointer or for Tab", so on a phone there's no way to read "found 2 of 5".
