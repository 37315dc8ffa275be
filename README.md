# The Lane Is Changing

This is a game of ten-pin bowling against a computer rival, played on a web page. The lane is coated with oil that you can't see, and every ball moves some of it. So the shot that strikes in the first frame slowly stops working, and the game is to notice that and adjust. When it's over, maps of the oil show you what happened.

## Running it

The game is written in Stet, whose web pages are experimental. It needs Node 22.15 or later to build and Chromium to test, and it has been tried only in Chromium. Run either command from the top of the project.

    stet run --watch    # serves the game at http://127.0.0.1:8080
    stet release        # writes the site to site/dist

## Playing a game

A few bowlers' words come up all through the game.

- A **board** is one of the 39 strips of wood that run down the lane. They're counted from the right, so board 20 is in the middle, where the front pin, or head pin, stands.
- A **line** is the shot that you set: the board that the ball starts on, and its angle, speed and spin.
- A **hook** is the curve of a spinning ball, which skids on the oil and then turns where the lane is drier.
- The **pocket** is the place just beside the head pin where a hook is likeliest to strike, which is to fell all ten pins. It's board 17.7, or board 22.3 for spin to the right.
- A **spare** is a second ball that fells all that the first one left.
- The oil is **fresh** until a ball has moved it. A ball's **drift** is how far it ends from where fresh oil would have taken it.

Set your line with the sliders, or drag the ball to a board and then drag down the lane to aim. Then press **Bowl**. You and your rival take turns for ten frames, and the higher score wins. **How to play** lists the keys, and **New game** offers three rivals and three patterns of oil.

Three things on the page help you aim.

- **The dots** on the lane show where your line would go on fresh oil. The gap between them and your ball is your only clue to how the oil has changed.
- **The pin map**, in a corner of the lane, shows the standing pins from above, and gives the board where the dots end.
- **The coach**, in the panel under the controls, tells you how your last ball at all ten pins drifted, and what to try next.

Each pattern starts you on its **opening line**, which finds the pocket on fresh oil. To try a line of your own on a first visit:

1. Set Board to 33, Speed to 22 mph and Spin to 400 rpm right.
2. Press F, or the **Fresh line** button, which finds the least used way to the pocket for that speed and spin. You stay on board 33, and Angle becomes 0.98° left.
3. The pin map now says board 22.3, which is this hook's pocket. The lane says "Traffic: 0.0", which means that no ball has been along this line.
4. Press **Bowl**, and watch your ball and then your rival's.
5. Keep bowling. Once your ball strays from the dots, aim as the coach says, or press F to move to boards that no ball has used.

## The rules

SPEC.md is the owner's brief. This section has every rule that the game keeps, including the choices that were made where the brief is silent.

### Turns and scores

- You finish each frame before the rival starts it, and the rival finishes it before you start the next. The game ends just when both cards are full.
- Each frame's points and each ball's mark follow the rule book, bonuses included. The tenth frame has a third ball just when it's earned.
- A running total waits for every frame up to it, adds them up, and never changes. The last one is the final score. Until then, the total leaves out a frame that's still waiting for its bonus. A tie stays a tie.
- You have one line for a full rack of ten pins and another for spares. After a reload, or a ball in another tab, the first is the one that you last bowled and the second starts afresh.

### The ball

- Your ball leaves the foul line exactly as you set it, and rolls on the oil as it lies. The only chance in the game is the rival's unsteady hand, and the pinsetter, which puts each pin up to about a third of an inch off its spot each way.
- A ball's grip comes only from the oil on the square that it's on, which is one board wide and a foot long. Grip runs from 0.22 on dry boards to 0.02 on a full coat, and more oil never gives more grip.
- Friction pushes a skidding ball the way that it's spinning, by its grip times gravity, or by less if that's enough to end the skid.
- The more spin a ball has for its speed, the more it feels the oil, and the harder it drives through the pins. It meets them as if it weighed from 7 pounds, with no spin, up to 20. So a ball with no spin goes straight and picks up spares, but the pins knock it aside.
- A ball always rolls on to the pit, behind the pins. One that drops into the gutter stays there, hits no pin and moves no more oil.
- Drift is measured level with the head pin, where a ball in the gutter counts as being at the lane's edge.

### The pins

- A ball adds the pins that it felled to its bowler's card, and nothing to the other card.
- Any pin that tips counts as fallen. No pin is added, lost or stood up again during a ball.
- The pins that a ball left stand for the next, until the frame ends or all are down. One that slid but stayed up is put back on its spot.

### The oil

- A ball's **track** is the board that it's on at each foot, up to the pins or the gutter. Whoever bowls it, a ball that meets any oil on its track takes some off the lane, and smears some farther down. Only oil within two boards of the track changes, and none moves toward the bowler.
- Oil is never added during a game. A ball is wiped between rolls, so the oil on the lane, plus what the balls have carried off, always equals what was laid. A square can gain oil from a smear, but the lane as a whole can't, and no square has less than none.

### The rivals

- The rivals aim from the real oil. Dot goes by how it was four balls ago, Rex by two balls ago, and Vera by how it is now.
- Vera borrows your line, but not a hook with under 15 rpm for each mph.
- If a rival's line can't reach the pocket any more, they move their feet, or else fall back on the pattern's opening line.

### The dots

- The dots end level with the head pin. Unless they reach the gutter, the last dot is on the board that the pin map gives, and no pin hides it while you aim.
- Fresh line and the coach's button aim the dots with the angles that the slider can set, which are 0.02° apart.

### Tracks, traffic and Fresh line

These three help you find boards that no ball has used. They go only by fresh oil and the balls' tracks, so the oil stays invisible. A ball has a track as soon as it's on the card, which is when you've seen it finish or skipped it. One that was rolling counts after a reload, as if you'd skipped it.

- **Tracks**, or the T key, shows or hides the path that each ball of this game really took, in its bowler's color. It's off on a first visit.
- **Traffic** says how used your line is. At each foot of the pattern's oiled length where the dots are still on the lane, it counts the earlier tracks within two whole boards of them. It's the average of those counts, to one decimal, with a half rounded up.
- **Fresh line**, or the F key, works whenever you can bowl at all ten pins. It keeps your speed and spin, and sets your board and angle. From each board it takes the angle whose dots end nearest the pocket, if that's within half a board, and of those lines it chooses the one that shows the least traffic. A tie goes to the board nearest yours, and then to the lower number. It changes no game, and a second press changes nothing.
- If no board will do, your line stays, and the page says "No board reaches the pocket". Those words go once your line changes, even if you change it back, or when you bowl, start a new game or catch up with another tab. A key or a touch that leaves the line as it was doesn't end them, and nor does a touch that's undone because it scrolled or was interrupted.

### The coach

The coach goes by your last ball at ten pins. A first ball that fells nothing counts as one, so the coach goes by it for the second ball.

It expects your next ball to drift a little more, so it takes that ball's drift, to a tenth of a board, and adds 0.8 boards in the direction that it hooks. Its **figure** is that sum rounded to whole boards, with a half going up in size, so 2.5 boards is 3 to either side. The first of these cases that fits is its advice.

1. If the ball had under 15 rpm for each mph, the coach asks for more hook, and doesn't say where to aim.
2. If the sum is under 1.2 boards either way, it tells you where the pocket is.
3. If the figure is 6 or more, it names no figure, and says that the line is worn out and that you have to move. That's a ball that hooked at least 4.7 boards more than on fresh oil, or at least 6.3 less.
4. If some angle takes the dots that many boards from the pocket, the other way from the sum, to within half a board, it says to aim there. So it only ever names from 1 to 5 boards.
5. Otherwise the line can't be aimed far enough, and it says that you have to move.

In case 4, whenever you can bowl at all ten pins, the coach puts a button on the lane, such as **Coach: aim 4 boards right**. The C key presses it too, and does nothing when there's no button. It goes back to the board, speed and spin of that last ball, and sets the angle whose dots end nearest the place that it names. It doesn't bowl, change the game or save one. It stays after a press, whatever line you set, and a second press changes nothing.

In cases 3 and 5, the coach names the line that Fresh line would set, if that shows less traffic than the line of that last ball would show now. So it never names the line that it told you to leave. Otherwise it says that no line to the pocket is fresher at this speed and spin, and to change one of them. Either sentence follows the speed and spin that you set, and neither shows if no board will do.

### The review

After the game, each frame has a map of the oil. For each ball, it shows where the ball went, where it would have gone on fresh oil, whose balls dried its track, and how much of its drift came from drying and how much from smears. It also gives the traffic that the ball's line had just before it was bowled.

### Keys and touch

- During a game, with no dialog open, Space bowls if you can bowl, and otherwise does nothing. It never presses a button again because you clicked or tapped it, or closed its dialog. A button that you reach by Tab takes Space and Enter itself.
- A touch that scrolls the page leaves your line as it was. A slider may jump as your finger lands on it, and then goes back.

### The window

- In any window of at least 320 by 200, the lane is at least 220 pixels wide. You may have to scroll down to the controls, but never sideways.
- The controls go under the lane in an upright window up to 1000 pixels wide, and in any window under 568. A finger on the lane aims, so the lane always leaves some of the window to scroll by.
- The pin map, the traffic and the coach's button are whole, and clear of each other and of the pins. The button is under the traffic, beside the pins, and covers nothing that you aim by.
- The boards' numbers are fixed under the foul line, and leave the picture with it as the camera follows a ball. A number is never drawn on another board, or over another number. On a short lane they're smaller, and so is the pin map.

### What the browser keeps

- The browser keeps the game, your best score, and whether the sound and Tracks are on.
- A ball is saved as it leaves your hand, so a reload can't take it back or change it, unless the browser refuses to save.
- A score can be your best once you've seen your last ball's pins fall, so **New game** while it's rolling gives it up.
- All tabs show the same game, and none saves over another's ball. If one has fallen behind, it catches up in place of bowling.
- A saved game is its shots and the pins that each one left. The shots are bowled again when the page opens, and the game comes back only if every ball leaves the same pins. Otherwise a new game opens, with the same rival and pattern. That's what happens to an older save that doesn't say which pins fell.
- A save doesn't hold the oil. So if a later version changes the physics and every ball still leaves the same pins, the game comes back with that version's oil.
- The game, the best score, the sound setting and the tracks setting each stand alone. One that can't be read is dropped, and the others are kept. A game that can't be read gives way to one on House against Rex. A best score can be read only if it's a whole number from 0 to 300. If the stored text isn't JSON, all four go.
- When the page opens on a saved game that doesn't come back, or on text that isn't JSON, it says so above the lane, and at no other time. So JSON that holds no game, such as `[]`, gets no notice. The notice stays until you bowl or start a new game, or the tab catches up with another's game, so it outlasts muting and a reload.

### No line wins all game

These hold on each pattern.

- A ball with no spin strikes at most one time in three.
- A line that strikes at least half the time in frames 1–3 against Rex, and is never changed, strikes at most two thirds as often in frames 8–10.
- The opening line strikes at least three times in four on fresh oil.
- If it's never changed, the opening line outscores Rex in frames 6–10 in at most a third of its games. It may still win on its early lead, and on Short it usually does, but on House and Long it wins under half.
- Following the coach beats the unchanged opening line by at least 20 pins a game, on average.

## What is proved, and what is only tested

Stet's prover checks a claim for every input, where a test tries only some. The table says which parts of the rules above are proved. Every proof also relies on three things that are only tested.

- The page passes your shot and the current game to the rules, takes the turns, shows the answers, and sets the line that a button chose.
- A path is measured correctly. That finds where a ball or the dots are at each foot, which board they end on, how far a ball drifted, and which board is the pocket.
- No shot makes the rules crash or run forever.

| Subject | What is proved | What is only tested |
|-|-|-|
| Turns and scores | The order of the turns, the end of the game, each frame's points, each ball's mark, the tenth frame's third ball and the running totals all follow the rules. | The marks are written as X, / and –, and the right winner is named. |
| The ball's start | It starts at the foul line on your board, on the oil as it lies. The same ball meets the pins that were set for it, and the game records that shot. | It leaves with your angle, speed and spin, and can't hit a pin too soon. |
| Grip and friction | Until a foot before the head pin, grip and friction follow the rules, on the oil as earlier balls left it. | The path from there on is right, friction changes the spin, and all this makes a hook. Friction is right in the gutter, and on a skid of under 0.001 inches a second. A ball stays under 57 mph, which the proof of friction assumes. |
| The pins | The cards are credited with just the pins that tipped, those that were left stand for the next ball, and none is added, lost or stood up again. A ball in the gutter hits no pin. | The pins stand in the right places, collide and fall. A ball stays in the gutter, a fallen pin ends flat or in the pit, and everything comes to rest. |
| The oil | Every ball that meets oil takes some, only near its track, and moves none toward the bowler. Every drop is accounted for, no ball finds more oil on the lane than an earlier one did, and no square has less than none. | The right amount is lifted, some is smeared farther down, and the patterns have the right shapes. |
| The dots | The line that they're drawn along ends level with the head pin. Unless it's in the gutter there, it ends on the very board that the pin map and the coach go by. | A dot is painted at that end, within a quarter of a board of the pin map's board, and no pin hides it. |
| Tracks and traffic | Each ball has one track, which has its bowler and the boards that it crossed. Traffic is the average that its rule describes, and is never more than the number of balls. | Traffic counts just the balls that have finished, and in the review just the earlier ones. |
| Fresh line | It keeps your speed and spin, and its dots end within half a board of the pocket. Of the lines that it finds, it takes the one that its rule chooses. It gives up only if it finds none, and a second press changes nothing. | It finds the nearest angle from every board that has one, which slow/angles.stet checks for every pattern, board, speed and spin. Pressing it changes no game. |
| The coach's advice | Advice that begins "For a strike" names from 1 to 5 boards. A line is called worn out just when the third of the coach's cases applies. | The panel tells the other cases apart, names the right figure and side, and says to aim only where the dots can go. |
| The coach's button | After a ball at ten pins, the coach has a line to offer just when the fourth case applies. The button names the right figure and side, and its line has that ball's board, speed and spin. The dots end within half a board of where it says, and no angle on the slider ends nearer. Pressing it doesn't bowl, change the game or save one. | It shows only while you can bowl at all ten pins, and a second press changes nothing. |
| Where the coach says to move | It names a board just when that line has less traffic, to one decimal, than the line to leave has now, so it never names the line to leave. Otherwise it says that no line is fresher. | The line to leave is your last ball's at ten pins, and the line that's named is Fresh line's. The sentence shows just when you have to move, and gives the right angle and traffic. |
| Saved games | Any game comes back from its save with the same shots, pins, scores and oil. A save that's been altered, or is from another version, comes back only if its shots still leave the pins that were saved. That's checked each time the page opens. | The save is written to the browser's storage and read back. A ball is saved before it's shown, no tab saves over another's ball, and a game kept from an earlier version still comes back. |

The proof that the coach's button leaves the game alone is the only one about the page's own state, and it relies on Stet's experimental model of a page. Places and friction are proved to within a billionth, for rounding. A ball after the game is over, or a count of more pins than stand, is refused by a check at run time wherever the compiler can't rule it out.

Everything else is only tested. That includes the rivals, the review, the drawings, the keys, touch, the window, damaged saves and the rules under "No line wins all game". The tests check when a sound starts, but nobody has listened to the sounds.

### How we know that no line wins all game

The tests try chosen lines and random ones. For the first two of those rules, slow/sweep.stet also tries every line in this table that reaches boards 13 to 27 on fresh oil, on all three patterns. None breaks a rule.

| Lines | Boards | Speeds, in mph | Spins, in rpm | Angles | In all |
|-|-|-|-|-|-|
| Straight, on fresh oil | All 39 | All 11 | None | Every 0.02° | 76,329 |
| Hooks, both ways | 2, 8, 14, 20, 26, 32, 38 | 12, 15, 18, 20, 22 | Every 50 from 25 to 425, and 500 | Every 0.04° | 92,400, with the next row |
| The hooks that come nearest to lasting | 10 to 18 | 19 to 22 | Every 25 from 400 to 500, to the left | Every 0.02° | |

A straight line gets 200 racks. A hook gets 60 games, with spares shot straight from board 20, and each frame's first ball is counted. A line is dropped sooner once it's well under the limit, so there's a small chance of missing one that's just over it. The tests also give each of the two searches something that it has to find.

This is how the unchanged opening line does in 60 games against Rex, with spares aimed as a rival would aim them but with a steady hand.

| Pattern | Games won | Games in which it outscores Rex in frames 6–10 |
|-|-|-|
| House | 26 | 10 |
| Short | 38 | 12 |
| Long | 13 | 3 |

## Working on the code

| In site/src/ | What it holds |
|-|-|
| rules/ | The score, the oil, the ball, the pins, the rivals, traffic and Fresh line are here, with nearly all the claims, and no vars or views. coaching.stet has all that the coach decides, words.stet has the wording, and aim.stet says which way to aim a new caller wants. |
| session.stet, aiming.stet | The first has the game on the page and takes its turns. The second has the line that the player is setting. |
| playback.stet, projector.stet | A ball is worked out whole when it's bowled. The first makes a film of it, and the second shows that in time with the screen. |
| memory.stet, saving.stet, other_tabs.stet | These read and write the browser's storage, save the game, and follow the one in another tab. |
| dragging.stet, scrolling.stet, gesture.stet | These handle a drag on the lane and a touch that scrolls, and undo either one if the browser cancels it. |
| keys.stet, sound.stet | These have the keyboard and the sounds. |
| draw/ | This paints the canvases. |
| views/ | This has the markup, and each view has its own styles. |

The code for traffic and Fresh line is given only the pattern, a line and the tracks, so it can't read the oil as it lies. A ball's path isn't kept, so its track comes from rolling its shot again on the oil that it found.

Each .tests file is named for its subject, which is usually the module beside it. The tests share helpers.tests to work the page, pixels.tests to read the lane's canvas, rules/fixtures.tests for shots and short games, and rules/trials.stet to play whole games. A spec function or a slow model stays apart from the code that it checks, however alike they look.

To check a change, run `stet prove --thorough` and then `stet test --thorough --scripts`. After a change to the ball, the pins, the oil or Rex, also run `stet build slow/sweep.stet && tmp/sweep`, which takes about 20 minutes on four cores. After a change to the ball, the patterns or the aim, run `stet build slow/angles.stet && tmp/angles`, which takes a minute.

The page uses Stet's look, icons, data table, dialog, tabs and shortcuts. It leaves out the shortcuts' command palette, since thirteen keys need no search. The notice of a lost game is the look's alert and not a toast, which would float over the controls on a phone. "No board reaches the pocket" is written on the lane for the same reason.
