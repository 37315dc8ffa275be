// One bowler's score card, which knows only how many pins each ball felled.

pub const frame_count = 10

// Frames are counted from 0, so the tenth is 9.
pub const tenth = 9

pub type Pinfall = Int where 0 <= it <= 10
pub type Mark = strike | spare | count(Pinfall)

// `starts` has the position in `balls` of each frame's first ball, up to the frame being bowled.
pub type Card { pub readonly balls: List<Pinfall>, pub readonly starts: List<Size> }
  claim 1 <= @starts.size <= frame_count and @starts[0] == 0
  claim every start in @starts { start <= @balls.size }
  claim every next in 1..@starts.size { is_whole_frame(@balls, @starts[next - 1], @starts[next]) }
  claim is_frame_so_far(@balls[@starts[@starts.size - 1]..], @starts.size == frame_count)

// Each of the first nine frames is a strike, or else two balls at one rack.
spec fn is_whole_frame(balls: [Pinfall], start: Int, end: Int) -> Bool {
  (end == start + 1 and balls[start] == 10)
    or (end == start + 2 and balls[start] < 10 and balls[start] + balls[start + 1] <= 10)
}

// Only the tenth frame has a third ball, and only after a strike or a spare.
spec fn is_frame_so_far(balls: [Pinfall], is_tenth: Bool) -> Bool {
  match balls {
    [] => true
    [a] => is_tenth or a < 10
    [a, b] => is_tenth and (a == 10 or a + b <= 10)
    [a, b, c] => is_tenth and if a == 10 { b == 10 or b + c <= 10 } else { a + b == 10 }
    else => false
  }
}

pub fn Card.new() -> Card { Card { balls: [], starts: [0] } }

// The frame that's being bowled. It stays at the tenth once the card is full.
pub fn Card.frame(self) -> Size { @starts.size - 1 }

pub spec fn Card.frames_done(self) -> Int {
  if @is_full() { frame_count } else { @frame() }
}

// Whether it has a ball in a frame that isn't done.
pub spec fn Card.is_mid_frame(self) -> Bool { not @is_full() and @starts[@frame()] < @balls.size }

pub fn Card.balls_in(self, frame: Size) -> [Pinfall] {
  claim result
    == if frame > @frame() { [] } else { frame_at_front(@balls[@starts[frame]..], frame) }

  start = @starts.get(frame) else @balls.size
  @balls[start..(@starts.get(frame + 1) else @balls.size)]
}

// Given a frame's balls and all those after them, a strike is a frame by itself until the tenth.
spec fn frame_at_front(balls: [Pinfall], frame: Int) -> [Pinfall] {
  if frame == tenth { return balls }
  match balls {
    [10, ..] => [10]
    [first, second, ..] => [first, second]
    else => balls
  }
}

// How many pins stand for the next ball, which is 0 only when there's no ball left to bowl.
pub fn Card.standing(self) -> Pinfall {
  match @balls[@starts[@frame()]..] {
    [] | [10] | [10, 10] => 10
    [last] | [10, last] => 10 - last
    [first, second] if first + second == 10 => 10
    else => 0
  }
}

pub fn Card.is_full(self) -> Bool {
  spec last = @balls[@starts[@frame()]..]
  claim result
    == (@frame() == tenth
      and last.size >= 2
      and last.size == if last[0] + last[1] >= 10 { 3 } else { 2 })

  @standing() == 0
}

pub fn Card.record(edit self, pins: Pinfall) {
  require not @is_full() and pins <= @standing()
  claim @balls == old @balls + [pins]

  // Points that have been written down never change.
  claim every frame in 0..frame_count {
    if (old self).points(frame) is some(points) { @points(frame) == points }
  }

  // Nor do the figures under the frames.
  claim every frame in 0..frame_count {
    if (old self).running_total(frame) is some(total) { @running_total(frame) == total }
  }

  ends_frame = pins == @standing() or @starts[@frame()] < @balls.size
  @balls.push(pins)
  if ends_frame and @starts.size < frame_count { @starts.push(@balls.size) }
}

// What a frame is worth. That's none until every ball that counts toward it has been bowled.
pub fn Card.points(self, frame: Size) -> Int? {
  claim result == if frame < @starts.size { by_the_book(@balls[@starts[frame]..]) } else { none }
  claim if result is some(points) { 0 <= points <= 30 }
  claim if @is_full() and frame < frame_count { result is not none }

  start = try @starts.get(frame)
  two_balls = (try @balls.get(start)) + (try @balls.get(start + 1))
  if two_balls < 10 { two_balls } else { two_balls + (try @balls.get(start + 2)) }
}

// The rule book's wording, given a frame's balls and all those after them.
spec fn by_the_book(balls: [Pinfall]) -> Int? {
  match balls {
    [10, next, after_next, ..] => 10 + next + after_next
    [first, second, next, ..] if first < 10 and first + second == 10 => 10 + next
    [first, second, ..] if first + second < 10 => first + second
    else => none
  }
}

// The points in the first `frames` frames, leaving out any that are still waiting for a ball.
pub fn Card.total(self, frames: Size = frame_count) -> Int {
  require frames <= frame_count
  claim result == range_list(0, frames).sum(frame => @points(frame) else 0)
  claim 0 <= result <= 30 * frames

  var total = 0
  for frame in 0..frames { total += @points(frame) else 0 }
  total
}

// The figure that's written under a frame, once it's known.
pub fn Card.running_total(self, frame: Size) -> Int? {
  claim result
    == if @points(frame) is none {
      none
    } else {
      range_list(0, frame + 1).sum(it => @points(it) else 0)
    }

  // A figure is never written while an earlier frame is still waiting, so it leaves nothing out.
  claim if result is not none {
    every earlier in 0..frame { @points(earlier) is not none }
  }

  // The figure under the tenth frame is the final score.
  claim if @is_full() and frame == tenth { result == @total() }

  if frame < frame_count and @points(frame) is not none { @total(frames: frame + 1) } else { none }
}

pub fn Card.marks(self, frame: Size) -> List<Mark> {
  spec balls = @balls_in(frame)
  claim result.size == balls.size
  claim every at in 0..balls.size { result[at] == mark_by_the_book(balls, at) }

  var marks = List<Mark>(), first_at_rack: Pinfall? = none
  for at, pins in @balls_in(frame) {
    invariant first_at_rack == match balls[..at] {
      [first] | [10, first] | [10, 10, first] if first < 10 => some(first)
      [first, _, last] if first < 10 and last < 10 => some(last)
      else => none
    }

    marks.push(match first_at_rack {
      none if pins == 10 => :strike
      some(first) if first + pins == 10 => :spare
      else => :count(pins)
    })

    first_at_rack = if first_at_rack is none and pins < 10 { pins } else { none }
  }

  marks
}

// Only the first ball at a rack can be a strike, and only the second a spare.
spec fn mark_by_the_book(balls: [Pinfall], at: Int) -> Mark {
  require 0 <= at < balls.size

  match balls[..at + 1] {
    [10] | [10, 10] | [10, 10, 10] => :strike
    [first, _, 10] if first < 10 => :strike
    [first, second] if first < 10 and first + second == 10 => :spare
    [10, first, second] if first < 10 and first + second == 10 => :spare
    else => :count(balls[at])
  }
}

// A ball that leaves nothing standing is a strike or a spare, and any other counts what fell.
pub spec fn Mark.suits(self, stood: Int, left: Int) -> Bool {
  match self {
    :strike => left == 0 and stood == 10
    :spare => left == 0
    :count(pins) => left > 0 and pins == stood - left
  }
}

pub fn Mark.symbol(self) -> Text {
  match self {
    :strike => "X"
    :spare => "/"
    :count(0) => "–"
    :count(pins) => "{pins}"
  }
}
