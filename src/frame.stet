// The law of motion: where every ant is at one moment, and how the next moment follows.
//
// Ants start on whole centimeters and walk 1 cm a second, so two of them can only meet on a half
// second, at a half centimeter. Times are therefore counted in ticks of half a second, and places
// in steps of half a centimeter, and nothing is ever rounded.
import ./scene { Heading, Scene, Track, max_length }

part frame_repeats

pub const ticks_per_second = 2
pub const steps_per_cm = 2

// `at` never wraps: it keeps counting past the end of a twig, and around a hoop. Two ants that are
// meeting have already turned.
pub data Walker { at: Int, heading: Heading }

pub type Frame {
  pub readonly track: Track,
  pub readonly span: Int,  // the track's length in steps
  pub readonly ants: List<Walker>,
}
  claim @span > 0 and @ants.size >= 2
  // No ant has passed its neighbor, even across a hoop's 0 mark.
  claim every i in 1..@ants.size { is_in_order(@ants[i - 1], @ants[i], 0) }
  claim if @track is :hoop { is_in_order(@ants[@ants.size - 1], @ants[0], @span) }

// An even gap can't close in the middle of a tick. `lap` is how far to move `right` to bring it
// beside `left`.
spec fn is_in_order(left: Walker, right: Walker, lap: Int) -> Bool {
  gap = right.at + lap - left.at
  gap >= 0 and gap % 2 == 0 and (gap > 0 or (left.heading is :left and right.heading is :right))
}

// What's true of any frame after this many ticks. On a twig, each ant is on a straight line that
// began between the ends, so one that has reached an end is walking away for good.
pub spec fn Frame.is_of_age(self, time: Int) -> Bool {
  every ant in @ants {
    (ant.at - time) % 2 == 0
      and (@track is :hoop
        or if ant.heading is :right { ant.at - time > 0 } else { ant.at + time < @span })
  }
}

pub proof fn ages_by_one(before: Frame, after: Frame, time: Int) {
  require before.is_of_age(time), after.follows(before)

  claim after.is_of_age(time + 1)
}

// The ants on a twig meet only between its ends, and never after its one lap.
pub proof fn meets_on_twig(frame: Frame, time: Size, ant: Int) {
  require frame.track is :twig, frame.is_of_age(time)
  require 0 <= ant < frame.ants.size, frame.is_meeting(ant)

  claim 0 < frame.ants[ant].at < frame.span and time < frame.span
}

pub fn Frame.start(scene: Scene) -> Frame {
  claim result.is_of_age(0)
  claim result.track == scene.layout.track and result.span == 2 * scene.layout.length
  claim result.ants.size == scene.headings.size
  claim every i, ant in result.ants {
    ant.at == 2 * scene.layout.marks[i] and ant.heading == scene.headings[i]
  }

  layout = scene.layout
  ants = List.filled_by(layout.ant_count(), i => Walker {
    at: layout.marks[i] * steps_per_cm,
    heading: scene.headings[i],
  })

  Frame { track: layout.track, span: layout.length * steps_per_cm, ants }
}

// Whether this ant is in the same place as the next one to its right.
pub fn Frame.meets_next(self, ant: Int) -> Bool {
  require 0 <= ant < @ants.size

  // Of two ants that meet, this is true of the left one, which has just turned to face left.
  claim result == (@is_meeting(ant) and @ants[ant].heading is :left)

  if ant + 1 < @ants.size { return @ants[ant].at == @ants[ant + 1].at }
  @track is :hoop and @ants[ant].at == @ants[0].at + @span
}

pub spec fn Frame.is_meeting(self, ant: Int) -> Bool {
  last = @ants.size - 1
  (ant > 0 and @ants[ant - 1].at == @ants[ant].at)
    or (ant < last and @ants[ant].at == @ants[ant + 1].at)
    or (@track is :hoop and (ant == 0 or ant == last) and @ants[last].at == @ants[0].at + @span)
}

// In one tick, each ant takes one step the way it faces, and turns just if it then meets another.
pub spec fn Frame.follows(self, before: Frame) -> Bool {
  @track == before.track
    and @span == before.span
    and @ants.size == before.ants.size
    and every i, ant in @ants {
      ant.at == before.ants[i].at + (if before.ants[i].heading is :right { 1 } else { -1 })
        and (ant.heading != before.ants[i].heading) == @is_meeting(i)
    }
}

// Returns the frame one tick later.
pub fn Frame.next(self) -> Frame {
  claim result.follows(self)

  Frame { ..self, ants: List.filled_by(@ants.size, i => @moved(i)) }
}

fn Frame.moved(self, ant: Int) -> Walker {
  walker = @ants[ant]
  at = walker.at + walker.heading.sign
  turns = @ahead_of(ant) is some(other) and other.at + other.heading.sign == at
  Walker { at, heading: if turns { walker.heading.opposite() } else { walker.heading } }
}

// Returns the neighbor that this ant is walking toward, measured on the ant's own lap.
fn Frame.ahead_of(self, ant: Int) -> Walker? {
  sign = @ants[ant].heading.sign
  if 0 <= ant + sign < @ants.size { return @ants[ant + sign] }
  if @track is :twig { return none }
  other = @ants[@ants.size - 1 - ant]
  Walker { ..other, at: other.at + sign * @span }
}

// Neighbors are apart at every moment between two ticks, so looking at each tick misses no meeting.
// The moment is `part / whole` of the way through the tick.
pub proof fn none_meet_between_ticks(frame: Frame, ant: Int, part: Int, whole: Int) {
  require 0 <= ant < frame.ants.size, 0 < part < whole

  claim if ant + 1 < frame.ants.size {
    scaled_place(frame.ants[ant], part, whole) < scaled_place(frame.ants[ant + 1], part, whole)
  } else {
    frame.track is :twig
      or scaled_place(frame.ants[ant], part, whole)
        < scaled_place(frame.ants[0], part, whole) + frame.span * whole
  }
}

spec fn scaled_place(walker: Walker, part: Int, whole: Int) -> Int {
  walker.at * whole + if walker.heading is :right { part } else { -part }
}

// Returns where the ant is by the track's marks, in steps.
pub fn Frame.place(self, ant: Int) -> Int {
  require 0 <= ant < @ants.size
  claim if @track is :hoop {
    0 <= result < @span and (@ants[ant].at - result) % @span == 0
  } else {
    result == @ants[ant].at
  }

  at = @ants[ant].at
  if @track is :hoop { at.floor_mod(@span) } else { at }
}

// Two neighbors are at the same mark just when they're meeting. Two ants alone on a hoop are each
// other's next, so either may be the one on the left.
pub proof fn same_place_is_meeting(frame: Frame, ant: Int, next: Int) {
  require 0 <= ant < frame.ants.size, next == if ant + 1 < frame.ants.size { ant + 1 } else { 0 }

  claim (frame.place(ant) == frame.place(next))
    == (frame.meets_next(ant) or (frame.ants.size == 2 and frame.meets_next(next)))

  last = frame.ants.size - 1
  stay_in_order(frame, 0, ant)
  stay_in_order(frame, next, last)
  gap = frame.ants[next].at - frame.ants[ant].at + if next == 0 { frame.span } else { 0 }
  prove if frame.track is :hoop { 0 <= gap <= frame.span }
  prove if frame.track is :hoop {
    (frame.place(ant) == frame.place(next)) == (gap == 0 or gap == frame.span)
  }
}

// No ant has passed any other, and three are never in one place.
pub proof fn stay_in_order(frame: Frame, left: Int, right: Int) {
  require 0 <= left <= right < frame.ants.size

  claim frame.ants[left].at <= frame.ants[right].at
  claim if left + 1 < right { frame.ants[left].at < frame.ants[right].at }

  if left < right { stay_in_order(frame, left, right - 1) }
}

pub spec fn after_ticks(start: Frame, ticks: Int) -> Frame {
  if ticks <= 0 { start } else { after_ticks(start, ticks - 1).next() }
}

pub fn frame_at(scene: Scene, time: Size) -> Frame {
  claim result == after_ticks(Frame.start(scene), time)
  claim result.track == scene.layout.track and result.ants.size == scene.headings.size

  var frame = Frame.start(scene)
  for _ in 0..time { frame = frame.next() }
  frame
}
