# The Lane Is Changing

Ten frames of bowling against a computer rival, on a lane whose invisible oil is moved by every ball. Your opening line finds the pocket. Keep bowling it, and it slowly stops working.

    stet run --watch    # serves it at http://127.0.0.1:8080
    stet release        # writes the site to site/dist

It's written in Stet, whose pages are experimental. It needs Node 22.15 or later to build and Chromium to test, and has been tried only in Chromium.

## How to play

Choose a board, an angle, a speed and a spin, and press **Bowl**. Use the sliders, or drag the ball and then drag down the lane to aim. **How to play** lists the keys.

The dotted line shows where your shot would go on *fresh* oil, so the gap between it and your ball is your only clue to what has changed. After the game, each frame has an oil map. It shows where each ball went, where it would have gone, whose balls dried its track, and how much of its drift came from drying and how much from smears.

**New game** offers three rivals and three patterns of oil.

## The rules that it keeps

| Rule | Proved | Only tested |
|-|-|-|
| Scores are exact | A frame's points are the rule book's, with a strike's and a spare's bonuses. They're from 0 to 30, and never change once they're written. The total is their sum. The tenth frame has a third ball just when it's earned. | The marks X, / and –, the running totals, the order of turns, and what the scoreboard shows |
| They come from the pins that fell | Each ball adds to its bowler's card the number of standing pins that the deck reports as felled, and nothing to the other card. The card and the rack agree on how many pins stand. | The collisions, and that the pins reported as felled are those seen to topple |
| Grip depends on the oil beneath the ball | At each step down the lane, the ball's grip is that of the oil beneath it, as the earlier balls have left it. More oil never gives more grip. | Finding the square that's beneath the ball, and how grip bends its path |
| Every roll moves oil, the rival's too | A ball that meets any oil on its track takes some off the lane, whoever bowls it. Only squares within two boards of the track change, and oil never moves toward the bowler. | That the track follows the ball, and that some oil is smeared farther down |
| Oil is never added during a game | The oil on the lane plus what left on the ball equals what was there before. No square has less than none, and no ball finds more oil on the lane than an earlier one did. | That the page goes on with the same game after a reload |

The rivals, the explanations and the drawings are only tested. The tests check when a sound starts, but nobody has listened to the sounds.

## Decisions where the brief is silent

- Your ball leaves exactly as you set it. The only chance is the rival's unsteady hand, and the pinsetter, which puts each pin up to about a third of an inch off its spot each way.
- A ball is wiped between rolls, so the oil that it carries off never comes back. A square can gain oil from a smear, but the lane as a whole can't.
- Boards are counted from the right, as bowlers count them. Drift is measured level with the head pin, where a ball in the gutter counts as being at the lane's edge.
- The rivals aim from the real oil: Dot as it was four balls ago, Rex two, and Vera as it is now.
- A pin that slides but stays up is put back on its spot. A ball in the gutter fells nothing, and moves no more oil.
- The total leaves out a frame that's still waiting for its bonus. A tie stays a tie.
- You have one line for a full rack and another for spares.
- The browser keeps the game, your best score and whether the sound is on. A ball is saved as it leaves your hand, so a reload can't take it back. If two tabs play at once, each has its own game, and the one that bowled last is kept.
- A saved game is its shots and the pins that each one left. The shots are bowled again when the page opens, and the game comes back only if every ball leaves the same pins. Otherwise a new game opens, with the same rival and pattern, and your best score and sound setting are kept. That's what happens to a game saved before spin mattered to the pins, since those saves don't say which pins fell.

## The code

| In site/src/ | |
|-|-|
| rules/ | The score, the oil, the ball, the pins, the rivals and the explanations. There are no vars or views here, and it has all the claims. |
| session.stet, playback.stet | The game on the page. A ball is worked out whole when it's bowled, and then shown as a film. |
| dragging.stet, keys.stet, memory.stet, sound.stet | The pointer, the keyboard, storage and sound |
| draw/ | What's painted on the canvases |
| views/ | The markup, each view with its own styles |

To check it, run `stet prove --thorough` and then `stet test --thorough --scripts`.

It uses Stet's look, icons, data table, dialog, tabs and shortcuts. It leaves out the shortcuts' command palette, since ten keys need no search.
