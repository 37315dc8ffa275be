# The Lane Is Changing

Ten frames of bowling against a computer rival, on a lane whose invisible oil is moved by every ball. Your opening line finds the pocket. Keep bowling it, and it slowly stops working.

    stet run --watch    # serves it at http://127.0.0.1:8080
    stet release        # writes the site to site/dist

It's written in Stet, whose pages are experimental. It needs Node 22.15 or later to build and Chromium to test, and has been tried only in Chromium.

## How to play

Choose a board, an angle, a speed and a spin, and press **Bowl**. Use the sliders, or drag the ball and then drag down the lane to aim. **How to play** lists the keys.

The more spin a ball has for its speed, the harder it drives through the pins, and the more it feels the oil. One with no spin goes straight and picks up spares, but the pins knock it aside, so it seldom strikes.

The dotted line shows where your shot would go on *fresh* oil, so the gap between it and your ball is your only clue to what has changed. Unless it reaches the gutter, its last dot is level with the head pin, on the board that the pin map gives. After the game, each frame has an oil map. It shows where each ball went, where it would have gone, whose balls dried its track, and how much of its drift came from drying and how much from smears.

**New game** offers three rivals and three patterns of oil.

A touch that scrolls the page leaves your line as it was. A slider may jump as your finger lands on it, and then goes back.

During a game, with no dialog open, Space bowls if you can bowl, and otherwise does nothing. That holds after you've clicked or tapped a button, or closed its dialog. A button that you reach by Tab takes Space and Enter itself.

### Taking the coach's aim

Whenever you can bowl at all ten pins, the coach may put a button on the lane, such as **Coach: aim 4 boards right**. The C key presses it too. It goes back to the board, speed and spin of your last ball at ten pins, and sets the angle whose dots end nearest that many boards from the pocket. It doesn't bowl.

The figure is that ball's drift, to a tenth of a board, plus 0.8 boards in the direction that it hooks. That's rounded to whole boards, with a half going up, and you aim that far the other way. There's no button, and C does nothing:

- before your first ball, or while a spare is up
- if the sum is under 1.2 boards either way, or rounds to 6 or more
- if that ball had under 15 rpm for each mph
- if no angle takes the dots within half a board of there

### Finding boards that no ball has used

These three go only by fresh oil and the paths of the balls that you've seen finish or skipped, so the oil stays invisible.

- **Tracks**, or the T key, shows or hides the path that each ball of this game really took, up to the pins or the gutter, in its bowler's color.
- **Traffic** says how used your line is. At each foot of the pattern's oiled length where the dots are still on the lane, it counts the earlier balls that passed within two boards of them. It's the average of those counts, to one decimal, with a half rounded up. The review gives the traffic that each ball had just before it was bowled.
- **Fresh line**, or the F key, works whenever you can bowl at all ten pins. It keeps your speed and spin, and sets your board and angle. From each board it takes the angle whose dots end nearest the pocket, if that's within half a board, and of those lines it chooses the one that shows the least traffic. A tie goes to the board nearest yours, and then to the lower number. If no board will do, your line stays and the page says so.

When the coach says that you have to move, it names the line that Fresh line would set, if that shows less traffic than the line of your last ball at ten pins would show now. Otherwise it says that no line to the pocket is fresher at this speed and spin, and to change one of them. Either sentence follows the speed and spin that you set, and neither shows if no board will do.

## The rules that it keeps

The proofs are about the game's rules, in site/src/rules/, and the line of dots, in site/src/playback.stet. Every rule in the table also relies on three things that are only tested:

- **The page.** It passes your shot and the current game to the rules, takes the turns, shows the answers, and sets the line that a button chose.
- **Measuring a path.** This finds where a ball or the dots are at each foot, which board they end on, how far a ball drifted, and which board is the pocket.
- **Finishing.** No shot makes the rules crash or run forever.

| Rule | Proved | Also only tested |
|-|-|-|
| Scores are exact | Each frame's points and each ball's mark follow the rule book, bonuses included. The tenth frame has a third ball just when it's earned. A running total waits for every frame up to it, adds them up, and never changes. The last one is the final score. | Writing the marks as X, / and –, and naming the winner |
| Turns go frame by frame | You finish each frame before the rival starts it, and the rival finishes it before you start the next. The game ends just when both cards are full. | |
| Your ball leaves as you set it | It starts at the foul line on your board, and rolls on the oil as it lies. The same ball meets the pins that were set for it, and the game records that shot. | That it leaves with your angle, speed and spin, and the point at which it can first hit a pin |
| Scores come from the pins that fell | A ball adds the pins that it felled to its bowler's card, and nothing to the other card. The pins that it left stand for the next ball, until the frame ends or all are down. No pin is added, lost or stood up again during a ball, and any pin that tips counts as fallen. A ball in the gutter hits no pin. | Where the pins stand, how they collide, and that they fall at all. That a ball stays in the gutter, that a fallen pin ends flat or in the pit, and that everything comes to rest |
| Grip depends on the oil beneath the ball | Until a foot before the head pin, a ball's grip comes only from the oil on the square that it's on, as earlier balls left it. Grip runs from 0.22 on dry boards to 0.02 on a full coat, and more oil never gives more grip. Friction pushes a skidding ball the way that it's spinning, by its grip times gravity, or by less if that's enough to end the skid. | The path from there on, how friction changes the spin, and that all this makes a hook. Friction in the gutter, or on a skid of under 0.001 inches a second. That a ball stays under 57 mph, which the proof of friction assumes |
| Every roll moves oil, the rival's too | A ball that meets any oil on its track takes some off the lane, whoever bowls it. Its track is the board that it's on at each foot, up to the pins or the gutter. Only oil within two boards of that changes, and none moves toward the bowler. | How much is lifted, and that some is smeared farther down |
| Oil is never added during a game | The oil on the lane, plus what the balls have carried off, always equals what was laid. No ball finds more oil on the lane than an earlier one did, and no square has less than none. | The shapes of the patterns |
| A reload never changes a ball | Any game comes back from its save with the same shots, pins, scores and oil. A save that's been altered, or is from another version, comes back only if its shots still leave the pins that were saved. That's checked each time the page opens. | Writing the save to the browser's storage and reading it back. That a ball is saved before it's shown, that no tab saves over another's ball, and that a game kept from an earlier version still comes back |
| The coach never says to aim 6 or more boards from the pocket | The button names from 1 to 5 boards, and so does the panel's advice that begins "For a strike". A ball with at least 15 rpm for each mph has its line called worn out just when it hooked at least 4.7 boards more than on fresh oil, or at least 6.3 less. | That the panel names the right figure and side, and that the dots can be aimed there |
| The coach's button aims where it says | Its figure and side are as in "Taking the coach's aim". After a ball at ten pins, the coach has an aim to offer unless the sum is too small or too large, the hook is too weak, or no angle will do. Its line has that ball's board, speed and spin. The dots end within half a board of where it says, and no angle on the slider ends nearer. Pressing it doesn't bowl, change the game or save one. | That it shows only while you can bowl at all ten pins, that a second press changes nothing, and that it covers nothing that you aim by |
| Traffic is the average count of nearby balls | It's the average that "Finding boards that no ball has used" describes, and is never more than the number of balls. Each ball has one track, which has its bowler and the boards that it crossed. | That it counts just the balls that have finished, and in the review just the earlier ones |
| Fresh line sets the least used line | It keeps your speed and spin, and its dots end within half a board of the pocket. Of the lines that it finds, it takes the one with the least traffic, and a tie goes to the nearest board and then the lower. It gives up only if it finds none, and a second press changes nothing. | That it finds the nearest angle from every board that has one, which slow/angles.stet checks for every pattern, board, speed and spin. That pressing it changes no game, and that the coach names the same line |
| The coach never sends you to a line that's no fresher than the one it told you to leave | It names a board just when that line has less traffic, to one decimal, than the line to leave has now. Otherwise it says that no line is fresher. So it never names the line to leave. | That the line to leave is your last ball's at ten pins, that the sentence shows just when you have to move, and the angle and traffic that it gives |
| The dots end where the pin map says | The line that they're drawn along ends level with the head pin. Unless it's in the gutter there, it ends on the very board that the pin map and the coach go by. | That a dot is painted at that end, within a quarter of a board of the figure, and that no pin hides it while you aim |

These rules are only tested:

- A winning line stops working, as the next section says.
- A damaged game never costs you your best score or settings.
- The page says that it lost your game just when it did.
- Scrolling never changes your line.
- Space never presses a button again because you clicked or tapped it, or closed its dialog.
- A board's number is never drawn on another board.
- In any window of at least 320 by 200, the lane is at least 220 pixels wide. The pin map, the traffic and the coach's button are whole, and clear of each other and of the pins, and no board's number overlaps another. You may have to scroll down to the controls, but never sideways.

One proof is about the page: that pressing the coach's button leaves the game alone. It's in session.stet, and relies on Stet's experimental model of a page. Places and friction are proved to within a billionth, for rounding. A ball after the game is over, or a count of more pins than stand, is refused by a check at run time wherever the compiler can't rule it out.

The code for traffic and Fresh line is given only the pattern, a line and the tracks, so it can't read the oil as it lies. A ball's path isn't kept, so its track comes from rolling its shot again on the oil that it found.

A save doesn't hold the oil. So if a later version changes the physics and every ball still leaves the same pins, the game comes back with that version's oil.

The rivals, the explanations, the rest of the coach's advice and the drawings are only tested. The tests check when a sound starts, but nobody has listened to the sounds.

## No line wins all game

On each pattern:

- A ball with no spin strikes at most one time in three.
- A line that strikes at least half the time in frames 1–3 against Rex, and is never changed, strikes at most two thirds as often in frames 8–10.
- The opening line strikes at least three times in four on fresh oil.

The tests try chosen lines and drawn ones. For the first two rules, slow/sweep.stet also tries every line in this table that reaches boards 13 to 27 on fresh oil, on all three patterns. None breaks a rule.

| Lines | Boards | Speeds, in mph | Spins, in rpm | Angles | In all |
|-|-|-|-|-|-|
| Straight, on fresh oil | All 39 | All 11 | None | Every 0.02° | 76,329 |
| Hooks, both ways | 2, 8, 14, 20, 26, 32, 38 | 12, 15, 18, 20, 22 | Every 50 from 25 to 425, and 500 | Every 0.04° | 92,400, with the next row |
| The hooks that come nearest to lasting | 10 to 18 | 19 to 22 | Every 25 from 400 to 500, to the left | Every 0.02° | |

A straight line gets 200 racks. A hook gets 60 games, with spares shot straight from board 20, and each frame's first ball is counted. A line is dropped sooner once it's well under the limit, so there's a small chance of missing one that's just over it. The tests also give each of the two searches something that it has to find.

A line that stops working may still win the game on its early lead, and on Short it usually does. It's enough that it seldom outscores Rex in frames 6–10, and that following the coach beats it. This is the opening line, never changed, in 60 games against Rex, with spares aimed as a rival would aim them but with a steady hand:

| Pattern | Games won | Games in which it outscores Rex in frames 6–10 |
|-|-|-|
| House | 26 | 10 |
| Short | 38 | 12 |
| Long | 13 | 3 |

The tests hold the last column to a third of the games, and the games won on House and Long to under half. They also have the coach's advice beat the unchanged line by 20 pins a game on every pattern.

## Decisions where the brief is silent

- Your ball leaves exactly as you set it. The only chance is the rival's unsteady hand, and the pinsetter, which puts each pin up to about a third of an inch off its spot each way.
- A ball meets the pins as if it weighed from 7 pounds, with no spin, up to 20, by its spin for its speed. It always rolls on to the pit.
- The coach says where to aim only if your ball has at least 15 rpm for each mph, and Vera won't borrow a weaker hook than that.
- The coach allows for the next ball drifting a little more. If that comes to 6 or more whole boards, either way, it names no figure, and says that the line is worn out and to move. Under 6, it also says to move if no angle would take the dots there.
- The coach's half board rounds up in size, so 2.5 boards is 3 to either side. A first ball that fells nothing counts as your last ball at ten pins, so the button goes by it for the second.
- The coach's button is under the traffic, beside the pins. It stays after a press, and whatever line you set.
- The boards' numbers are fixed under the foul line, and leave the picture with it as the camera follows a ball. On a short lane they're smaller, and so is the pin map.
- The controls go under the lane in an upright window up to 1000 pixels wide, and in any window under 568. A finger on the lane aims, so the lane always leaves some of the window to scroll by.
- Traffic compares whole boards: the one that each ball was on at each foot, which is also the track along which it moves the oil.
- A ball has a track and counts as traffic as soon as it's on the card, so one that was rolling counts after a reload, as if you'd skipped it.
- Fresh line and the coach's button try the angles that the slider can set, which are 0.02° apart. The dots end level with the head pin, and the pocket is board 17.7, or 22.3 for spin to the right.
- "No board reaches the pocket" goes once your line changes, even if you change it back, or when you bowl, start a new game or catch up with another tab. A key or a touch that leaves the line as it was doesn't end it, and nor does a touch that's undone because it scrolled or was interrupted.
- A ball is wiped between rolls, so the oil that it carries off never comes back. A square can gain oil from a smear, but the lane as a whole can't.
- Boards are counted from the right, as bowlers count them. Drift is measured level with the head pin, where a ball in the gutter counts as being at the lane's edge.
- The rivals aim from the real oil: Dot as it was four balls ago, Rex two, and Vera as it is now. If a line can't reach the pocket any more, they move their feet, or else fall back on the pattern's opening line.
- A pin that slides but stays up is put back on its spot. A ball in the gutter fells nothing, and moves no more oil.
- The total leaves out a frame that's still waiting for its bonus. A tie stays a tie.
- You have one line for a full rack and another for spares. After a reload, or a ball in another tab, the first is the one that you last bowled and the second starts afresh.
- A score can be your best once you've seen your last ball's pins fall, so **New game** while it's rolling gives it up.
- The browser keeps the game, your best score, and whether the sound and Tracks are on. Tracks are off on a first visit. A ball is saved as it leaves your hand, so a reload can't take it back, unless the browser refuses to save. All tabs show the same game. If one has fallen behind, it catches up in place of bowling.
- A saved game is its shots and the pins that each one left. The shots are bowled again when the page opens, and the game comes back only if every ball leaves the same pins. Otherwise a new game opens, with the same rival and pattern. That's what happens to a game saved before spin mattered to the pins, since those saves don't say which pins fell. A game that can't be read at all gives way to one on House against Rex.
- The game, the best score, the sound setting and the tracks setting each stand alone. One that can't be read is dropped, and the others are kept. A best score can be read only if it's a whole number from 0 to 300. If the stored text isn't JSON, all four go.
- When the page opens on a saved game that doesn't come back, or on text that isn't JSON, it says so above the lane. The notice stays until you bowl or start a new game, or the tab catches up with another's game, so it outlasts muting and a reload. JSON that holds no game, such as `[]`, gets no notice.

## The code

| In site/src/ | |
|-|-|
| rules/ | The score, the oil, the ball, the pins, the rivals, traffic, Fresh line, the coach's aim and the explanations. There are no vars or views here, and it has nearly all the claims. |
| session.stet, playback.stet | The game on the page. A ball is worked out whole when it's bowled, and then shown as a film. |
| dragging.stet, keys.stet, memory.stet, sound.stet | The pointer, the keyboard, storage and sound |
| draw/ | What's painted on the canvases |
| views/ | The markup, each view with its own styles |

To check it, run `stet prove --thorough` and then `stet test --thorough --scripts`. After a change to the ball, the pins, the oil or Rex, also run `stet build slow/sweep.stet && tmp/sweep`, which takes over 20 minutes on four cores. After a change to the ball, the patterns or the aim, run `stet build slow/angles.stet && tmp/angles`, which takes a minute.

It uses Stet's look, icons, data table, dialog, tabs and shortcuts. It leaves out the shortcuts' command palette, since thirteen keys need no search. The notice of a lost game is the look's alert and not a toast, which would float over the controls on a phone. "No board reaches the pocket" is written on the lane for the same reason.
