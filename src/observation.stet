// What someone saw later on, and whether that leaves only one choice of starting directions.
import ./frame { frame_at, same_place_is_meeting, ticks_per_second }
import ./scene { Heading, Layout, Scene }
import ./walk { Walk }

// An ant that `meets` does so with the next ant to its right.
pub type Event = seen | meets | falls

// `time` is in ticks, and `place` in steps.
pub data Observation { event: Event, ant: Size, time: Size, place: Int }

// What an observation means, in terms of the walk's own meetings and falls. An ant that has reached
// a twig's end can't be seen any more, and two ants that meet may be named in either order.
pub spec fn is_true_of(walk: Walk, observation: Observation) -> Bool {
  Observation { event, ant, time, place } = observation
  if ant >= walk.ant_count() or time >= walk.frames.size { return false }

  frame = walk.frames[time]
  other = walk.scene.layout.after(ant)
  frame.place(ant) == place and match event {
    :seen => frame.track is :hoop or time < walk.fall_time(ant)
    :meets =>
      frame.meets_next(ant) or (frame.meets_next(other) and walk.scene.layout.after(other) == ant)
    :falls => frame.track is :twig and time == walk.fall_time(ant)
  }
}

pub spec fn all_true_of(walk: Walk, observations: [Observation]) -> Bool {
  every observation in observations { is_true_of(walk, observation) }
}

// Returns every meeting and fall, and a sighting of each ant at each whole second that it's
// walking.
pub fn all_in(walk: Walk) -> List<Observation> {
  claim all_true_of(walk, result)

  var found = walk.meetings().map(meeting => observe(walk, :meets, meeting.ant, meeting.time))
  is_twig = walk.scene.layout.track is :twig
  for ant in 0..walk.ant_count() {
    end = if is_twig { walk.fall_time(ant) } else { walk.frames.size }
    for time in ticks_per_second..end by ticks_per_second {
      found.push(observe(walk, :seen, ant, time))
    }

    if is_twig { found.push(observe(walk, :falls, ant, end)) }
  }

  found
}

fn observe(walk: Walk, event: Event, ant: Size, time: Size) -> Observation {
  Observation { event, ant, time, place: walk.frames[time].place(ant) }
}

// Whether ants that start this way do all that was observed.
pub fn fits(layout: Layout, headings: List<Heading>, observations: [Observation]) -> Bool {
  require headings.size == layout.marks.size
  claim every walk: Walk {
    if walk.scene.layout == layout and walk.scene.headings == headings {
      all_true_of(walk, observations)
        == (result and every observation in observations { is_possible(layout, observation) })
    }
  }

  scene = Scene { layout, headings }
  observations.all(observation => happens(scene, observation))
}

// A fall needs no test of its own, since an ant is only ever at a twig's end as it falls.
fn happens(scene: Scene, observation: Observation) -> Bool {
  claim every walk: Walk {
    if walk.scene == scene {
      is_true_of(walk, observation) == (result and is_possible(scene.layout, observation))
    }
  } by {
    places_are_enough(walk, observation)
  }

  frame = frame_at(scene, observation.time)
  frame.place(observation.ant) == observation.place
    and (observation.event is not :meets
      or frame.place(scene.layout.after(observation.ant)) == observation.place)
}

// Whether an observation could be made on this track at all, whichever way the ants face.
spec fn is_possible(layout: Layout, observation: Observation) -> Bool {
  span = 2 * layout.length
  observation.ant < layout.marks.size and observation.time <= span and match observation.event {
    :seen | :meets => layout.track is :hoop or 0 < observation.place < span
    :falls => layout.track is :twig and (observation.place == 0 or observation.place == span)
  }
}

// Comparing places is enough to tell a sighting, a meeting or a fall.
proof fn places_are_enough(walk: Walk, observation: Observation) {
  spec ant = observation.ant
  spec time = observation.time
  claim if ant < walk.ant_count() and time < walk.frames.size {
    frame = walk.frames[time]
    is_true_of(walk, observation)
      == (is_possible(walk.scene.layout, observation)
        and frame.place(ant) == observation.place
        and (observation.event is not :meets
          or frame.place(walk.scene.layout.after(ant)) == observation.place))
  }

  if ant < walk.ant_count() and time < walk.frames.size {
    same_place_is_meeting(walk.frames[time], ant, walk.scene.layout.after(ant))
  }
}

// Ants that start on the same marks, but face any other way, don't do all that was observed.
pub spec fn rules_out_others(scene: Scene, observations: [Observation]) -> Bool {
  every other: Walk {
    if other.scene.layout == scene.layout and all_true_of(other, observations) {
      other.scene.headings == scene.headings
    }
  }
}

// Walks the ants for every choice of directions, so the time doubles with each ant.
pub fn is_only_fit(scene: Scene, observations: [Observation]) -> Bool {
  claim if result {
    fits(scene.layout, scene.headings, observations) and rules_out_others(scene, observations)
  }

  fits(scene.layout, scene.headings, observations) and not has_rival(scene, observations, [])
}

// Whether directions that begin with `chosen`, and aren't the scene's own, fit the observations.
fn has_rival(scene: Scene, observations: [Observation], chosen: List<Heading>) -> Bool {
  require chosen.size <= scene.headings.size
  claim result or every other: Walk {
    if other.scene.layout == scene.layout
        and other.scene.headings[..chosen.size] == chosen
        and all_true_of(other, observations) {
      other.scene.headings == scene.headings
    }
  }

  if chosen.size == scene.headings.size {
    return chosen != scene.headings and fits(scene.layout, chosen, observations)
  }

  has_rival(scene, observations, copy chosen + [:left])
    or has_rival(scene, observations, copy chosen + [:right])
}
