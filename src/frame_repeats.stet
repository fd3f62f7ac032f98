// How the motion on a hoop repeats, so that an ant can be found at a late time without walking
// there.
part of frame

// Returns where an ant on a hoop is at any time. The motion repeats within one lap for each ant, so
// this is quick however late the time is.
pub fn place_on_hoop(scene: Scene, ant: Int, time: Size) -> Int {
  require scene.layout.track is :hoop, 0 <= ant < scene.headings.size
  claim after_ticks(Frame.start(scene), time).track is :hoop
  claim ant < after_ticks(Frame.start(scene), time).ants.size
  claim result == after_ticks(Frame.start(scene), time).place(ant)

  start = Frame.start(scene)
  proof keeps_walking(start, time)
  var frame = copy start
  for done in 0..time {
    invariant frame == after_ticks(start, done)
    invariant frame.track == start.track
      and frame.span == start.span
      and frame.ants.size == start.ants.size

    frame = frame.next()
    if frame.repeats(start) {
      prove frame.is_shifted(start, frame.ants[0].at - start.ants[0].at)
      proof places_repeat(start, done + 1, frame.ants[0].at - start.ants[0].at, time, ant)
      return frame_at(scene, time % (done + 1)).place(ant)
    }
  }

  frame.place(ant)
}

// Whether the ants stand as they did in `start`, having all gone round by the same whole laps.
fn Frame.repeats(self, start: Frame) -> Bool {
  moved = @ants[0].at - start.ants[0].at
  moved % @span == 0 and every i, ant in @ants {
    ant.at == start.ants[i].at + moved and ant.heading == start.ants[i].heading
  }
}

spec fn Frame.is_shifted(self, other: Frame, steps: Int) -> Bool {
  @track == other.track
    and @span == other.span
    and @ants.size == other.ants.size
    and every i, ant in @ants {
      ant.at == other.ants[i].at + steps and ant.heading == other.ants[i].heading
    }
}

// The proofs below need `next` not to overflow, so they bound how far an ant can be from the 0
// mark. It starts within the longest track, and takes one step a tick.
const max_span = max_length * steps_per_cm
const max_time = 2 * (1 << 56)  // A time and a period are added, and each is a Size.

// This is past `max_span + max_time`, and far from an Int's limit.
const max_distance = 2 * max_time

spec fn Frame.is_within(self, steps: Int) -> Bool {
  @span <= max_span and every ant in @ants { -steps <= ant.at <= steps }
}

// Only proofs call this, to learn that `next` returns wherever nothing can overflow.
fn safe_next(frame: Frame) -> Frame {
  proved require frame.is_within(max_distance)
  claim never panics
  claim terminates
  claim frame.next() returns _

  frame.next()
}

// No place is anywhere near overflowing, so each tick has a frame.
proof fn keeps_walking(start: Frame, time: Int) {
  require start.is_within(max_span), 0 <= time <= max_time

  spec frame = after_ticks(start, time)
  claim frame.is_within(max_span + time)
  claim frame.track == start.track
    and frame.span == start.span
    and frame.ants.size == start.ants.size
  claim if time > 0 { frame.follows(after_ticks(start, time - 1)) }

  if time > 0 {
    keeps_walking(start, time - 1)
    prove safe_next(after_ticks(start, time - 1)) == frame
  }
}

// The law of motion only compares places, so frames that are a shift apart stay so.
proof fn stays_shifted(start: Frame, period: Size, steps: Int, time: Size) {
  require start.is_within(max_span), period > 0, after_ticks(start, period).is_shifted(start, steps)

  claim after_ticks(start, time + period).is_shifted(after_ticks(start, time), steps)

  if time > 0 {
    stays_shifted(start, period, steps, time - 1)
    keeps_walking(start, time)
    keeps_walking(start, time + period)
  }
}

proof fn laps_keep_places(frame: Frame, other: Frame, steps: Int, ant: Int) {
  require frame.track is :hoop,
    0 <= ant < frame.ants.size,
    frame.is_shifted(other, steps),
    steps % frame.span == 0

  claim frame.place(ant) == other.place(ant)
}

proof fn places_repeat(start: Frame, period: Size, steps: Int, time: Size, ant: Int) {
  require start.track is :hoop, start.is_within(max_span), 0 <= ant < start.ants.size, period > 0
  require after_ticks(start, period).is_shifted(start, steps), steps % start.span == 0

  claim after_ticks(start, time).place(ant) == after_ticks(start, time % period).place(ant)

  keeps_walking(start, time)
  keeps_walking(start, time % period)
  if time >= period {
    stays_shifted(start, period, steps, time - period)
    laps_keep_places(after_ticks(start, time), after_ticks(start, time - period), steps, ant)
    places_repeat(start, period, steps, time - period, ant)
  }
}
