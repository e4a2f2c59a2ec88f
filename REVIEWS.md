# Reviews

## 2027-01-09, at 41d44fd

One bug, in the layout. I found no wrong answer, no panic, and no game lost in ordinary use.

### What I tried

All of it was on the built page in Chromium, mostly with its frames stepped by a script. Touch was
emulated, and no real phone was used.

- The ticket's six cases, though the copied result came from a stored game. Eleven games in a row,
  and a chart with all thirty marks.
- "No idea" twice, after time's up, with Enter held, with a double click or tap, and with a press
  that leaves the button and comes back.
- Slow, fast, wide and still hands, and a warm-up with ten minutes of jiggling.
- Two tabs that forget the same game or the last one, full storage, and a record that's cut short.
- 294 window sizes at seven points in a game, with a mouse and with touch, before and after the
  ticket. "No idea" covered nothing, and never moved the shelf.

### Bugs

**1. In some upright windows the bench is cut off, and a thumb can't scroll to it.**
- Input: on a touch screen of 540 by 720, start a game and begin round 1.
- Right answer: everything shows. README.md says that the shelf and the bench fit a window as small
  as 320 by 560, and that a touch can't scroll the shelf.
- What it did: the page is 771 pixels tall. The pad's caption is wholly off the screen, so "Bigger
  moves!" and "You’re at the edge" are never seen. So are the words "Delay" and "Interference", half
  of each dial's reading, and the bottom of the ring. Dragging doesn't scroll. After a tap on "Play
  again" from a scrolled chart, it's the top 51 pixels that are lost instead.
- It happens in upright windows about 390 to 640 wide and 660 to 820 tall, and is worst in those
  that are wide for their height. The page is too tall by 22 pixels at 412 by 660, 34 at 430 by 660,
  69 at 480 by 660, 91 at 540 by 680 and 41 at 640 by 800. All those widths fit at 659 tall.
- With touch, 568 by 270 is also 4 pixels too tall, though I saw nothing cut off there.
- It's older than the "No idea" ticket.

### For the owner to decide

- **"No idea" before the ring is green isn't a miss.** At a 2s delay, I circled for three seconds
  and pressed 0. That got "Too little to go on", and the round was unscored. README.md says so, and
  it follows the spec, but the ticket says that "No idea" counts as a miss. Someone who gives up
  quickly on a long delay is dealt that level again, and the chart never hears of it.
- **A record that can't be read is dropped without a word.** I cut the last nine characters off a
  saved record of three games. The page opened as if it had none, and the next game became "Game 1
  of 1". The old text stays under the key `did-you-do-that-record.unread`, where the page never
  looks. I found no way for the page itself to damage a record.
- **A long, timid warm-up gives the box away.** After ten minutes of a 12-pixel jiggle and then wide
  sweeps, round 1's decoys went 28% as far as the obedient finger, since the jiggle counts toward
  the usual speed. A very slow hand, of about 30 pixels a second, stands out the other way, with
  decoys that go 1.5 times as far. README.md gives both rules.
- **The chart's key calls "No idea" "Fooled".** After 18 rounds of "No idea", every mark is "Fooled",
  and the small print still says that one guess in five is lucky.
