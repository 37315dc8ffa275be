# Reviews

## 2027-01-09, at 53ca172

One bug, in the coach's advice. I found no wrong score, lost game or panic.

### Bug: the coach says to leave a line, and then names that same line to move to

**Input.** Start a new game on Long against Rex. Set 14 mph and 425 rpm right, and press Fresh line at board 20. Bowl every spare as it's set. Whenever the coach says to move, press Fresh line. That gives board 20, 3.96° left, and then board 23, 3.76° left.

**What it did.** After frame 3, the panel says that board 23's line "can't be aimed far enough" and to move, and names board 23, 3.76° left. After frame 4 or 5 it says this, with figures that vary a little from game to game:

> This line is worn out. Move to boards that no ball has used, and aim the dots at the pocket. Fresh line is board 23, 3.76° left, with traffic 3.4.

That's the line just bowled. Pressing Fresh line changes nothing and says nothing, and the line goes on missing, by 7 boards on the next ball. It happened in three new games out of three in Chromium, and on Short with 17 mph and 475 rpm left. In one simulated game for each pattern, speed and spin, the coach named the line that it had just called worn out for 49 of the 522 settings that reach the pocket with at least 15 rpm for each mph. It never did so with an opening line's speed and spin, in 900 games.

**The right answer.** The coach shouldn't offer the line that it has just called worn out as the place to move to. Fresh line does follow README.md here, since no other line at that speed and spin has less traffic. But the two sentences contradict each other, and a player who does as they're told keeps missing, with no hint to change speed or spin.

### For the owner to decide

- **Space doesn't always bowl.** Click the coach's button, fine-tune with D, and press Space: it presses the button again, which undoes the fine-tuning, and doesn't bowl. Open and close How to play while a ball rolls, and Space on your next turn opens it again.
- **A worn-out line gets no word on a phone.** There's no button at 6 boards or more, as README.md's open question says, and the panel that says to move is out of view. The kept game after 18 balls shows it.
- **Drift from one gutter to the other reads as nonsense.** On Short, bowl board 1, 0.56° right, 13 mph, 300 rpm left for both balls of frame 1. The coach says "Drifted 39.0 boards left. It reached the gutter, where fresh oil would have taken it to the gutter." That follows README.md's rule for the gutter, but doesn't say that they're different gutters.
- **The review can blame dry boards for less hook.** For 44 of 126,608 simulated balls it says, for instance, "The drier boards gripped it sooner, and moved it 0.1 boards right" of a ball that hooks left. It was always under half a board.

### What I tried

- **In Chromium:** the ticket's cases; C with Caps Lock, Ctrl, a dialog open and a ball rolling; pressing the button twice; nine screen sizes by touch; and the review and dialogs on a small phone.
- **Saves, in Chromium:** storage that fills up in the middle of a game, with Mute pressed in that tab and another; a tab that's frozen, or left and reached by Back, while another bowls; and 30 finished games saved by a native build, which all came back with their scores.
- **3,600 whole games,** over every pattern and rival, with and without the coach's advice. Every score matched a separate scorer, and the button always agreed with the panel.
- **Every shot that the sliders can set, on fresh oil.** None that's said to reach the gutter fells a pin. For one angle in eleven I also checked that the pins come to rest and stay within the walls.
- **Aiming by pointing at each pin,** for every board, speed and leftward spin. It's always within an inch of the best angle's result.
- **82,673 fast, hard hooks, most of which slow/sweep.stet leaves out:** every board, 19 to 22 mph, 375 to 500 rpm either way, ending near the pocket. None keeps winning against Rex.

I didn't try a real phone, a screen reader, another browser or the sound.
