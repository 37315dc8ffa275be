# Reviews

## 2027-01-09, at 53ca172

One bug, in the coach's advice. I found no wrong score, lost game or panic.

### Bug: the coach says to leave a line, and then names that same line to move to

**Input.** Start a new game on Long against Rex. Set 14 mph and 425 rpm right, and press Fresh line at board 20. Bowl every spare as it's set. Whenever the coach says to move, press Fresh line. That gives board 20, 3.96° left, and then board 23, 3.76° left.

**What it did.** After frame 3, the panel says that board 23's line "can't be aimed far enough" and to move, and names board 23, 3.76° left. After frame 4 or 5 it says this, with figures that vary a little from game to game:

> This line is worn out. Move to boards that no ball has used, and aim the dots at the pocket. Fresh line is board 23, 3.76° left, with traffic 3.4.

That's the line just bowled. Pressing Fresh line changes nothing and says nothing, and the line goes on missing, by 7 boards on the next ball. It happened in three new games out of three in Chromium, and on Short with 17 mph and 475 rpm left. In one simulated game for each pattern, speed and spin, the coach named the line that it had just called worn out for 49 of the 522 settings that reach the pocket with at least 15 rpm for each mph. It never did so with an opening line's speed and spin, in 900 games.

**The right answer.** The coach shouldn't offer the line that it has just called worn out as the place to move to. Fresh line does follow README.md here, since no other line at that speed and spin has less traffic. But the two sentences contradict each other, and a player who does as they're told keeps missing, with no hint to change speed or spin.

### For the owner to decide

- **Space doesn't always bowl.** Click the coach's button, fine-tune with D, and press Space: it presses the button again, which undoes the fine-tuning, and doesn't bowl. Open and close How to play while a ball rolls, and Space on your next turn opens it again.
- **A worn-out line gets no word on a phone.** There's no button at 6 boards or more, as README.md's open question says, and the panel that says to move is out of view. The kept game after 18 balls shows it.
- **Drift from one gutter to the other reads as nonsense.** On Short, bowl board 1, 0.56° right, 13 mph, 300 rpm left for both balls of frame 1. The coach says "Drifted 39.0 boards left. It reached the gutter, where fresh oil would have taken it to the gutter." That follows README.md's rule for the gutter, but doesn't say that they're different gutters.
- **The review can blame dry boards for less hook.** For 44 of 126,608 simulated balls it says, for instance, "The drier boards gripped it sooner, and moved it 0.1 boards right" of a ball that hooks left. It was always under half a board.

### What I tried

- **In Chromium:** the ticket's cases; C with Caps Lock, Ctrl, a dialog open and a ball rolling; pressing the button twice; nine screen sizes by touch; and the review and dialogs on a small phone.
- **Saves, in Chromium:** storage that fills up in the middle of a game, with Mute pressed in that tab and another; a tab that's frozen, or left and reached by Back, while another bowls; and 30 finished games saved by a native build, which all came back with their scores.
- **3,600 whole games,** over every pattern and rival, with and without the coach's advice. Every score matched a separate scorer, and the button always agreed with the panel.
- **Every shot that the sliders can set, on fresh oil.** None that's said to reach the gutter fells a pin. For one angle in eleven I also checked that the pins come to rest and stay within the walls.
- **Aiming by pointing at each pin,** for every board, speed and leftward spin. It's always within an inch of the best angle's result.
- **82,673 fast, hard hooks, most of which slow/sweep.stet leaves out:** every board, 19 to 22 mph, 375 to 500 rpm either way, ending near the pocket. None keeps winning against Rex.

I didn't try a real phone, a screen reader, another browser or the sound.

## 2027-01-09, at f67cbe9

This looked where the review above didn't. There are two bugs, both in what's drawn. I found no wrong score, lost game or panic. The code hasn't changed since that review, so its bug is still open.

### Bug: the lane shrinks to nothing in a small window that's wider than it's tall

**Input.** Open the kept game after 11 balls in a window of 360 by 340 or 412 by 400, which is about half of a phone's split screen. Or use 427 by 267 or 320 by 200, which is 1280 by 800 zoomed to 300% or 400%.

**What it did,** in Chromium:

| Window | The lane's width | What shows |
|-|-|-|
| 412 by 400, or 427 by 267 | 65 pixels | The traffic covers the pin map, the words of the coach's button are cut off and lie over the pins, and the boards' numbers are printed over each other. |
| 360 by 340 | 13 pixels | A sliver, in which neither the pins nor the coach's button can be made out |
| 320 by 200 | 0 | No lane at all. A ball can be bowled but not seen, and Skip is off the screen. |

**The right answer.** The lane should be wide enough to play on, even if the controls then need scrolling, as they do at 360 by 361, where it's 344 pixels wide. SPEC.md has the player watch the ball. README.md says that the coach's button covers nothing that you aim by, and that a board's number is never drawn on another board.

### Small bug: the dots on the lane end about a board from where the coach's button says

**Input.** The ticket's case 2: open the kept game after 7 balls at 1280 by 800, and press C for "Coach: aim 2 boards right".

**What it did.** The pin map says board 15.6, but the last dot on the canvas is at board 14.8, 13 inches short of the head pin. That's 2.9 boards right of the pocket, and about 4 pixels from the pin map's board. Over every pattern, board, speed and spin that the coach can aim, 1 to 5 boards either way, the last dot is 0.9 boards from the named one on average, and 1.9 at worst.

**The right answer.** Within half a board of 15.7. The ticket says that this must hold, and README.md says that "the dots end level with the head pin". The angle and the pin map's figure are right, so this only misleads someone who aims the dots by eye.

### For the owner to decide

- **Scrolling on a phone can change the shot.** At 375 by 667, in the kept game after 11 balls, swipe up from the Angle slider to read the coach. The page scrolls, and the angle also jumps to where the finger landed, in my try from 2.36° right to 1.68° left. All four sliders do it. A swipe on the lane changes the aim and doesn't scroll.
- **Clicking a pin in the pin map aims away from it.** The click goes through to the floor beneath. In the kept game after 8 balls, at 1280 by 800, clicking the map's 3 pin moves the ball to board 39, and clicking its 6 pin sets 4.00° left.
- **A phone never shows the best score.** At 390 by 750 it's in neither the header nor the review, though it's kept.
- **The pictures stay blank after the browser's graphics restart.** I forced that by crashing Chromium's GPU process. The lane comes back once the line changes, and the review's ten small maps once the other layer is chosen.
- **The letter keys need a Latin layout.** With a Russian one, the D key does nothing.

### What I tried

- **Lines that might last against Dot or Vera,** since README.md's rule and slow/sweep.stet only cover Rex. I tried 54,208 hooks near the pocket against each of the three rivals, over every pattern, board and speed, and dropped a line once it was well under the limit. None keeps winning.
- **The coach's panel against its button,** which search for an angle in different ways. They agree on whether the dots can be aimed there, for every pattern, board, speed, spin and figure.
- **The review's words** for 127,631 balls in 3,600 games. The drift always matched the two boards that were named, and no smear was said to add hook.
- **In Chromium, with its own mouse, key and touch events:** held keys, a double click on Play again, a drag that leaves the lane, Space while a slider is held, Back without the page cache, and storage blocked by the browser's settings. Also large text, high contrast, print styles and the accessibility tree.
- **Eight whole games in one tab.** The best score was right after each, and memory stayed under 10 MB. The sound's level, measured over one frame, doesn't clip, and is zero when muted.

The small windows and the touches were emulated. I didn't try a real phone, a screen reader or another browser, or listen to the sound.
