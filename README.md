# The Lane Is Changing

Ten frames of bowling against a computer rival, on a lane whose invisible oil is moved by every ball. Your opening line finds the pocket. Keep bowling it, and it slowly stops working.

    stet run --watch    # serves it at http://127.0.0.1:8080
    stet release        # writes the site to site/dist

It's written in Stet, whose pages are experimental. It needs Node 22.15 or later to build and Chromium to test, and has been tried only in Chromium.

## How to play

Choose a board, an angle, a speed and a spin, and press **Bowl**. Use the sliders, or drag the ball and then drag down the lane to aim. **How to play** lists the keys.

The more spin a ball has for its speed, the harder it drives through the pins, and the more it feels the oil. One with no spin goes straight and picks up spares, but the pins knock it aside, so it seldom strikes.

The dotted line shows where your shot would go on *fresh* oil, so the gap between it and your ball is your only clue to what has changed. After the game, each frame has an oil map. It shows where each ball went, where it would have gone, whose balls dried its track, and how much of its drift came from drying and how much from smears.

**New game** offers three rivals and three patterns of oil.

## The rules that it keeps

| Rule | Proved | Only tested |
|-|-|-|
| Scores are exact | A frame's points are the rule book's, with a strike's and a spare's bonuses. They're from 0 to 30, and never change once they're written. The total is their sum. The tenth frame has a third ball just when it's earned. | The marks X, / and –, the running totals, the order of turns, and what the scoreboard shows |
| They come from the pins that fell | Each ball adds to its bowler's card the number of standing pins that the deck reports as felled, and nothing to the other card. The card and the rack agree on how many pins stand. | The collisions, and that the pins reported as felled are those seen to topple |
| Grip depends on the oil beneath the ball | At each step down the lane, the ball's grip is that of the oil beneath it, as the earlier balls have left it. More oil never gives more grip. | Finding the square that's beneath the ball, and how grip bends its path |
| Every roll moves oil, the rival's too | A ball that meets any oil on its track takes some off the lane, whoever bowls it. Only squares within two boards of the track change, and oil never moves toward the bowler. | That the track follows the ball, and that some oil is smeared farther down |
| Oil is never added during a game | The oil on the lane plus what left on the ball equals what was there before. No square has less than none, and no ball finds more oil on the lane than an earlier one did. | That the page goes on with the same game after a reload |
| A reload never changes a ball | A saved game comes back only if each ball leaves the pins that were saved with it. That's checked each time the page opens. | That the right pins are saved, and that a game does come back, with the same marks and oil |
| A winning line stops working | Nothing | All of it, as below |

The rivals, the explanations and the drawings are only tested. The tests check when a sound starts, but nobody has listened to the sounds.

## No line wins all game

On each pattern:

- A ball with no spin strikes at most one time in three.
- A line that strikes at least half the time in frames 1–3 against Rex, and is never changed, strikes at most two thirds as often in frames 8–10.
- The opening line strikes at least three times in four on fresh oil.

The tests try chosen lines and drawn ones. For the first two rules, slow/sweep.stet also tries every line in this table that reaches boards 13 to 27 on fresh oil, on all three patterns. None breaks a rule.

| Lines | Boards | Speeds, in mph | Spins, in rpm | Angles | In all |
|-|-|-|-|-|-|
| Straight, on fresh oil | All 39 | All 11 | None | Every 0.02° | 76,329 |
| Hooks, both ways | 2, 8, 14, 20, 26, 32, 38 | 12, 15, 18, 20, 22 | Every 50 from 25 to 425, and 500 | Every 0.04° | 92,400, with the next row |
| The hooks that come nearest to lasting | 10 to 18 | 19 to 22 | Every 25 from 400 to 500, to the left | Every 0.02° | |

A straight line gets 200 racks. A hook gets 60 games, with spares shot straight from board 20, and each frame's first ball is counted. A line is dropped sooner once it's well under the limit, so there's a small chance of missing one that's just over it.

## Decisions where the brief is silent

- Your ball leaves exactly as you set it. The only chance is the rival's unsteady hand, and the pinsetter, which puts each pin up to about a third of an inch off its spot each way.
- A ball meets the pins as if it weighed from 7 pounds, with no spin, up to 20, by its spin for its speed. It always rolls on to the pit.
- The coach says where to aim only if your ball has at least 15 rpm for each mph, and allows for the next ball drifting a little more. Vera won't borrow a weaker hook than that.
- A ball is wiped between rolls, so the oil that it carries off never comes back. A square can gain oil from a smear, but the lane as a whole can't.
- Boards are counted from the right, as bowlers count them. Drift is measured level with the head pin, where a ball in the gutter counts as being at the lane's edge.
- The rivals aim from the real oil: Dot as it was four balls ago, Rex two, and Vera as it is now.
- A pin that slides but stays up is put back on its spot. A ball in the gutter fells nothing, and moves no more oil.
- The total leaves out a frame that's still waiting for its bonus. A tie stays a tie.
- You have one line for a full rack and another for spares.
- The browser keeps the game, your best score and whether the sound is on. A ball is saved as it leaves your hand, so a reload can't take it back. If two tabs play at once, each has its own game, and the one that bowled last is kept.
- A saved game is its shots and the pins that each one left. The shots are bowled again when the page opens, and the game comes back only if every ball leaves the same pins. Otherwise a new game opens, with the same rival and pattern, and your best score and sound setting are kept. That's what happens to a game saved before spin mattered to the pins, since those saves don't say which pins fell.

## The code

| In site/src/ | |
|-|-|
| rules/ | The score, the oil, the ball, the pins, the rivals and the explanations. There are no vars or views here, and it has all the claims. |
| session.stet, playback.stet | The game on the page. A ball is worked out whole when it's bowled, and then shown as a film. |
| dragging.stet, keys.stet, memory.stet, sound.stet | The pointer, the keyboard, storage and sound |
| draw/ | What's painted on the canvases |
| views/ | The markup, each view with its own styles |

To check it, run `stet prove --thorough` and then `stet test --thorough --scripts`. After a change to the ball, the pins, the oil or Rex, also run `stet build slow/sweep.stet && tmp/sweep`, which takes over 20 minutes on four cores.

It uses Stet's look, icons, data table, dialog, tabs and shortcuts. It leaves out the shortcuts' command palette, since ten keys need no search.
