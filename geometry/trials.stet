// Finds what each of one hull's trial motions comes nearest to, among a fleet and fixed segments.
//
// The trials go forward together, a window at a time, and each stops once she has surely hit
// something. Swaths rule out most hazards, first for all the trials and then for each. The rest are
// sifted by steps, and only the steps that are left go to the solver.

import vectors { Vec2, vec2 }
import cpu/simd512
import ./fleet { Fleet }
import ./floats { greater, lesser }
import ./sieve { Gaps, Intervals }
import ./sketch { Grid, Interval, Shape, Strip, intervals, marks }
import ./solver { Approach, Label, Solver }
import ./swaths { Swath, Swaths, Watch }
import ./track { Hull, Leg, Motion, Path, Segment }

// About how many sightings are sifted together.
const batch = 64

// A hazard's number is its index in the fleet. The segments' numbers follow those.
pub type Hazards {
  fleet: read Fleet,
  segments: [Segment],
  posts: List<Post>,
  // The fleet's swaths in each window.
  moving: List<Swaths>,
  fixed: Swaths,
}

// A segment's sketch.
data Post { position: Vec2<F32>, heading: Vec2<F32>, shape: Shape }

// A trial that hasn't surely hit anything yet. At one of the marks so far, her gap to something is
// at most `ceiling`. `leg` is her latest, and those from `first_leg` up to `end_leg` in the
// search's list cover the present window.
data Runner {
  question: Int,
  ceiling: F32,
  shape: Shape,
  leg: Leg,
  first_leg: Size = 0,
  end_leg: Size = 0,
}

// A hazard that the runner at `place` may come near in the present window, and in which steps.
data Sighting { place: u32, hazard: u32, steps: Intervals = 0 }

// `strips` and `watches` have an item for each runner.
data Search {
  hull: Hull,
  solver: Solver,
  runners: List<Runner>,
  legs: List<Leg> = [],
  strips: List<Strip> = [],
  watches: List<Watch> = [],
  nearby: Swaths = Swaths.new(0),
  sightings: List<Sighting> = [],
  gaps: List<Gaps> = [],
}

// Everything but the track at `own`.
pub simd fn Hazards.new(fleet: Fleet, own: Int, segments: [Segment]) -> Hazards {
  var moving = List.filled_by(intervals, _ => Swaths.new(fleet.sketches.size))
  for number, other in fleet.sketches {
    if number == own { continue }
    for window in 0..intervals {
      moving[window].push(number, Swath.new(other.whole, other.shape, window))
    }
  }

  var posts = List<Post>(), fixed = Swaths.new(segments.size)
  posts.reserve_exact(segments.size)
  for i, segment in segments {
    post = Post.new(segment, fleet.grid)
    posts.push(post)
    fixed.push(fleet.tracks.size + i, post.swath())
  }

  Hazards { fleet, segments, posts, moving, fixed }
}

// The motions all start from one pose, at time 0. It's fastest if they stay near each other. If
// there are no hazards, the distances are infinite.
pub simd fn Hazards.approaches(self, hull: Hull, motions: [Motion]) -> List<Approach> {
  require motions.size > 0

  simd512.enable()
  (grid, pose) = (@fleet.grid, motions[0].pose)
  (position, heading) = ((pose.position - grid.origin).to_f32(), pose.heading.to_f32())
  nearest = lesser(
    @moving[0].nearest_at_start(position, heading, F32(hull.half_length)),
    @fixed.nearest_at_start(position, heading, F32(hull.half_length)),
  )

  var search = Search { hull, solver: Solver.new(), runners: [] }
  search.solver.approaches.grow_to(motions.size, Approach {})
  search.runners.reserve_exact(motions.size)
  for question, motion in motions {
    shape = Shape.new(hull, pose.position, motion.top_speed(), motion.top_turn_rate(), grid)
    ceiling = nearest - shape.radius + shape.error
    search.runners.push(Runner { question, ceiling, shape, leg: motion.first_leg(grid.horizon) })
  }

  for window in 0..intervals {
    search.advance(motions, grid, window)
    search.look_around(self, window)
    search.runners.retain(runner => runner.ceiling >= 0.0)
    if search.runners.is_empty() { break }
  }

  search.solver.finish()
  search.solver.approaches
}

// Follows each runner through a window.
simd fn Search.advance(edit self, motions: [Motion], grid: Grid, window: Interval) {
  simd512.enable()
  end = grid.time((window + 1) * intervals)
  @legs.clear()
  for edit runner in @runners {
    runner.first_leg = @legs.size
    @legs.push(runner.leg)
    while runner.leg.end < end {
      runner.leg = motions[runner.question].leg_after(runner.leg, grid.horizon)
      @legs.push(runner.leg)
    }

    runner.end_leg = @legs.size
  }

  @strips.grow_to(@runners.size, Strip {})
  for place, runner in @runners {
    @strips[place] = Strip.of_window(@hull, @legs[runner.first_leg..runner.end_leg], grid, window)
  }

  @watches.clear()
  for place, runner in @runners {
    @watches.push(Watch.new(@strips[place], runner.shape, greater(runner.ceiling, 0.0)))
  }
}

simd fn Search.look_around(edit self, hazards: Hazards, window: Interval) {
  simd512.enable()
  all = Watch.around(@watches)
  @nearby.clear()
  hazards.moving[window].each_seen(all, (number, swath) => @nearby.push(number, swath))
  hazards.fixed.each_seen(all, (number, swath) => @nearby.push(number, swath))
  for place in 0..@watches.size {
    @nearby.each_seen(@watches[place], (number, _) => {
      @sightings.push(Sighting { place: u32(place), hazard: u32(number) })
    })

    if @sightings.size >= batch { @sift(hazards, window) }
  }

  @sift(hazards, window)
}

// Lowers the runners' ceilings by what they've sighted, and gives the solver the suspect steps.
simd fn Search.sift(edit self, hazards: Hazards, window: Interval) {
  simd512.enable()
  @gaps.grow_to(@sightings.size, Gaps {})
  for i, sighting in @sightings {
    (own, shape) = (@strips[sighting.place], @runners[sighting.place].shape)
    other_shape = hazards.shape(sighting.hazard)
    edit gaps = @gaps[i]
    hazards.with_window(
      sighting.hazard,
      window,
      other => gaps.measure(own, shape, other, other_shape, 1),
    )
  }

  for i, sighting in @sightings {
    edit runner = @runners[sighting.place]
    ceiling = @gaps[i].ceiling(runner.shape, hazards.shape(sighting.hazard))
    runner.ceiling = lesser(runner.ceiling, ceiling)
  }

  var count: Size = 0
  for i in 0..@sightings.size {
    Sighting { place, hazard, .. } = @sightings[i]
    runner = @runners[place]
    known = sieve.Known { start: window > 0, end: false }
    steps = @gaps[i].suspects(runner.shape, hazards.shape(hazard), runner.ceiling, known)
    @sightings[count] = Sighting { place, hazard, steps }
    count += Int(steps != 0)
  }

  for sighting in @sightings[..count] {
    runner = @runners[sighting.place]
    own = Path { hull: @hull, legs: @legs[runner.first_leg..runner.end_leg] }
    label = Label { question: runner.question, other: sighting.hazard }
    (start, end) = sieve.extent(sighting.steps, window, hazards.fleet.grid)
    hazards.with_path(sighting.hazard, other => @solver.add(label, own, other, start, end))
  }

  @sightings.clear()
}

inline fn Hazards.shape(self, number: Int) -> Shape {
  @fleet.sketches.get(number)?.shape else @posts[number - @fleet.tracks.size].shape
}

inline fn Hazards.with_window(self, number: Int, window: Interval, use: fn(Strip)) {
  if @fleet.sketches.get(number) is some(vessel) { return vessel.with_window(window, use) }
  Post { position, heading, .. } = @posts[number - @fleet.tracks.size]
  use(Strip {
    x: [position.x; marks],
    y: [position.y; marks],
    heading_x: [heading.x; marks],
    heading_y: [heading.y; marks],
  })
}

inline fn Hazards.with_path(self, number: Int, use: fn(Path)) {
  if @fleet.tracks.get(number) is some(vessel) { return use(vessel.path()) }
  (hull, pose) = @segments[number - @fleet.tracks.size].at_rest()
  use(Path { hull, legs: [Leg { start: 0.0, end: @fleet.grid.horizon, pose, speed: 0.0 }] })
}

inline fn Post.new(segment: Segment, grid: Grid) -> Post {
  (hull, pose) = segment.at_rest()
  Post {
    position: (pose.position - grid.origin).to_f32(),
    heading: pose.heading.to_f32(),
    shape: Shape.new(hull, pose.position, 0.0, 0.0, grid),
  }
}

inline fn Post.swath(self) -> Swath {
  Swath {
    middle: @position,
    half_run: vec2(0.0, 0.0),
    heading: @heading,
    half_length: @shape.half_length,
    padding: @shape.error,
  }
}
