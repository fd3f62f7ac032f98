// A scene played out tick by tick, and the meetings and falls that can be read from it.
import ./frame { Frame, after_ticks, ages_by_one }
import ./scene { Heading, Scene }

pub type Walk { pub readonly scene: Scene, pub readonly frames: List<Frame> }
  // Each tick of one lap has a frame, which follows from the one before by the law of motion.
  claim @frames.size == 2 * @scene.layout.length + 1 and @frames[0] == Frame.start(@scene)
  claim every time in 1..@frames.size { @frames[time].follows(@frames[time - 1]) }
  claim every time, frame in @frames { frame == after_ticks(@frames[0], time) }
  claim every time, frame in @frames {
    frame.track == @scene.layout.track
      and frame.span == 2 * @scene.layout.length
      and frame.ants.size == @scene.headings.size
      and frame.is_of_age(time)
  }

// `ant` meets the next ant to its right.
pub data Meeting { time: Int, ant: Int }

// Plays one lap: the time that it takes to walk the track's length, which empties a twig.
pub fn Walk.new(scene: Scene) -> Walk {
  claim result.scene == scene

  var frames: List<Frame> = [Frame.start(scene)]
  for time in 0..frames[0].span {
    frames.push(frames[time].next())
    proof ages_by_one(frames[time], frames[time + 1], time)
  }

  Walk { scene, frames }
}

pub fn Walk.ant_count(self) -> Int {
  claim every frame in @frames { frame.ants.size == result }

  @scene.headings.size
}

// Returns the meetings in order of time.
pub fn Walk.meetings(self) -> List<Meeting> {
  // None is made up, and none is missed.
  claim every meeting in result {
    0 <= meeting.time < @frames.size
      and 0 <= meeting.ant < @ant_count()
      and @frames[meeting.time].meets_next(meeting.ant)
  }

  claim every time, frame in @frames {
    every ant in 0..frame.ants.size {
      if frame.meets_next(ant) { result.has(Meeting { time, ant }) }
    }
  }

  // They're in order, and none is listed twice.
  claim every j in 0..result.size {
    every i in 0..j { result[i].is_before(result[j].time, result[j].ant) }
  }

  claim result.size == @meeting_count()

  var meetings = List<Meeting>()
  for time, frame in @frames {
    // The earlier frames' meetings are all counted, and the inner loop adds this one's.
    invariant meetings.size == @frames[..time].sum(done => meetings_in(done))

    spec earlier = meetings.size
    for ant in 0..frame.ants.size {
      invariant meetings.size == earlier + range_list(0, ant).count(done => frame.meets_next(done))

      if frame.meets_next(ant) { meetings.push(Meeting { time, ant }) }
    }
  }

  meetings
}

spec fn Meeting.is_before(self, time: Int, ant: Int) -> Bool {
  @time < time or (@time == time and @ant < ant)
}

pub spec fn Walk.meeting_count(self) -> Int { @frames.sum(frame => meetings_in(frame)) }

spec fn meetings_in(frame: Frame) -> Int {
  range_list(0, frame.ants.size).count(ant => frame.meets_next(ant))
}

// Returns the ticks at which this ant turns.
pub fn Walk.turns(self, ant: Int) -> List<Int> {
  require 0 <= ant < @ant_count()
  claim result == range_list(1, @frames.size).filter(time => @frames[time].is_meeting(ant))

  var times = List<Int>()
  for time in 1..@frames.size {
    if @heading(ant, time) != @heading(ant, time - 1) { times.push(time) }
  }

  times
}

pub fn Walk.heading(self, ant: Int, time: Int) -> Heading { @frames[time].ants[ant].heading }

// Returns the tick at which an ant on a twig reaches an end.
pub fn Walk.fall_time(self, ant: Int) -> Int {
  require @scene.layout.track is :twig, 0 <= ant < @ant_count()
  claim never panics
  claim 0 <= result < @frames.size

  // The ant is on the twig until then, and never comes back.
  claim every time, frame in @frames {
    is_on_twig(frame, ant) == (time < result) and is_at_end(frame, ant) == (time == result)
  }

  // By the last frame, its line has left the twig, and it can't have stepped over an end.
  proof reaches_an_end(self, ant, @frames.size - 1)
  prove every fall, frame in @frames {
    if is_at_end(frame, ant) {
      every time in fall + 1..@frames.size {
        not is_on_twig(@frames[time], ant) and not is_at_end(@frames[time], ant)
      }
    }
  } by {
    stays_off(self, ant, fall)
  }

  @frames.find_where(frame => frame.ants[ant].at == 0 or frame.ants[ant].at == frame.span)
    else panic("a twig is empty after one lap")
}

proof fn reaches_an_end(walk: Walk, ant: Int, time: Int) {
  require walk.scene.layout.track is :twig,
    0 <= ant < walk.ant_count(),
    0 <= time < walk.frames.size

  claim is_on_twig(walk.frames[time], ant)
    or any fall in 0..=time { is_at_end(walk.frames[fall], ant) }

  if time > 0 { reaches_an_end(walk, ant, time - 1) }
}

proof fn stays_off(walk: Walk, ant: Int, fall: Int) {
  require walk.scene.layout.track is :twig,
    0 <= ant < walk.ant_count(),
    0 <= fall < walk.frames.size
  require is_at_end(walk.frames[fall], ant)

  claim every time in fall + 1..walk.frames.size {
    not 0 <= walk.frames[time].ants[ant].at <= walk.frames[time].span
  }
}

spec fn is_on_twig(frame: Frame, ant: Int) -> Bool { 0 < frame.ants[ant].at < frame.span }

spec fn is_at_end(frame: Frame, ant: Int) -> Bool {
  frame.ants[ant].at == 0 or frame.ants[ant].at == frame.span
}

pub spec fn Walk.falls_off(self, ant: Int, end: Heading, time: Int) -> Bool {
  @scene.layout.track is :twig
    and 0 <= ant < @ant_count()
    and 0 <= time < @frames.size
    and @frames[time].ants[ant].at == if end is :left { 0 } else { 2 * @scene.layout.length }
}

pub fn Walk.fall_end(self, ant: Int) -> Heading {
  require @scene.layout.track is :twig, 0 <= ant < @ant_count()
  claim @falls_off(ant, result, @fall_time(ant))

  @heading(ant, @fall_time(ant))
}

pub fn Walk.fall_times(self) -> List<Int> {
  claim result.size == @ant_count()
  claim every ant, time in result { time == @fall_time(ant) }

  List.filled_by(@ant_count(), ant => @fall_time(ant))
}

// Returns the ant that leaves a twig before all the others, or none if there's a tie.
pub fn Walk.first_off(self) -> Int? {
  claim if result is some(ant) { @is_first_off(ant) }
  claim every ant in 0..@ant_count() {
    if @is_first_off(ant) { result == ant }
  }

  times = @fall_times()
  only_index(times, try times.min())
}

// Returns the ant that leaves a twig after all the others, or none if there's a tie.
pub fn Walk.last_off(self) -> Int? {
  claim if result is some(ant) { @is_last_off(ant) }
  claim every ant in 0..@ant_count() {
    if @is_last_off(ant) { result == ant }
  }

  times = @fall_times()
  only_index(times, try times.max())
}

pub spec fn Walk.is_first_off(self, ant: Int) -> Bool {
  @scene.layout.track is :twig
    and 0 <= ant < @ant_count()
    and every other in 0..@ant_count() { other == ant or @fall_time(ant) < @fall_time(other) }
}

pub spec fn Walk.is_last_off(self, ant: Int) -> Bool {
  @scene.layout.track is :twig
    and 0 <= ant < @ant_count()
    and every other in 0..@ant_count() { other == ant or @fall_time(ant) > @fall_time(other) }
}

fn only_index(times: [Int], time: Int) -> Int? {
  index = try times.find(time)
  if times.find_last_where(other => other == time) == index { index } else { none }
}
