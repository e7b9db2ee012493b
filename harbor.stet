// Predicts close passes among vessels, and tests a fan of maneuvers for one of them against the
// traffic and the channel's edges. Start by making a Scene.
//
// Distances are in meters, speeds in knots, and courses in degrees clockwise from north.

pub module

// So every index and sum is proved safe, here and in the modules that this imports.
must only panic explicitly

part inputs, margins, encounters, listing
part maneuvers, axes, shore, steering, sidesteps, chart_terms
part blocking, first_search, second_search, suggestion, drawing

import parallel
import vectors { vec2 }
import ./geometry/fleet { Fleet }
import ./geometry/floats { greater }
import ./geometry/helm { Order }
import ./geometry/pairs { Closest, Pairs }
import ./geometry/recheck
import ./geometry/scope { Scope }
import ./geometry/scratch { with_room }
import ./geometry/solver { Approach }
import ./geometry/speed_change { SpeedChange }
import ./geometry/track { Hull, Leg, Motion, Pose, Ramp, Segment, Track, Vector }
import ./geometry/trials { Hazards }
import ./ranking/bands
import ./ranking/batches { Pass, TrackCount, Triage, pairs_among }
import ./ranking/ranking { Ranking }

// A reported distance may be less than the true one by this many meters. It isn't more.
pub const tolerance = solver.tolerance

// How every answer names a vessel, so that none can leave out that her position is stale.
pub data Target { id: Int, is_stale: Bool }

// The traffic and the channel at one moment, checked and projected over the look-ahead period.
// The fleet has a track for each plot, in the same order.
pub type Scene { plots: List<Plot>, fleet: Fleet, edges: List<Edge>, settings: Settings }
  where fleet.tracks.size == plots.size
  claim 0.0 <= @settings.margin <= 1e8 and every plot in @plots { plot.knots >= 0.0 }
  claim if @settings.edge_margin is some(given) { 0.0 <= given <= 1e8 }
  claim every edge in @edges { edge.points.size > 0 }
  claim every i in 0..@plots.size {
    every j in 0..i { @plots[i].target.id != @plots[j].target.id }
  }

// The plan that a vessel's track came from.
data Plot { target: Target, knots: F64, lies_still: Bool, swings: List<Ramp>, leg_count: Size }

const meters_per_second_per_knot = 1852.0 / 3600.0

// Rounding can leave a sliver of a turn that ends just now, or of turns that cancel. This many
// degrees is more than that, and less than the slowest turn makes in a microsecond.
const least_turn = 1e-11

pub fn Scene.new(vessels: [Vessel], edges: [Edge], settings: Settings) -> Scene fails Problem {
  // The scene has just the vessels that it was given, each flagged exactly if her report is too
  // old.
  claim if succeeds {
    every vessel in vessels {
      any plot in result.plots { stands_for(plot, vessel, settings) }
    }
  }

  claim if succeeds {
    every plot in result.plots {
      any vessel in vessels { stands_for(plot, vessel, settings) }
    }
  }

  claim if succeeds {
    result.plots.size == vessels.size
      and identical(result.edges, edges)
      and identical(result.settings, settings)
  }

  settings.validate()
  for index, edge in edges { edge.validate(index) }
  var plots = List<Plot>(), tracks = List<Track>(), ids = Set<Int>()
  for at, vessel in vessels {
    invariant plots.size == at and tracks.size == at

    // Until they're sorted, each plot has its vessel's index.
    invariant every i, plot in plots {
      stands_for(plot, vessels[i], settings) and plot.knots >= 0.0
    }

    invariant every plot in plots { ids.has(plot.target.id) }

    vessel.validate(settings.now)
    if ids.has(vessel.id) { fail :duplicate_id(vessel.id) }
    ids.add(vessel.id)
    (plot, predicted) = predict(vessel, settings)
    plots.push(plot)
    tracks.push(predicted)
  }

  // Tracks of one leg come first, since most are steady, and steady pairs have a closed form. Both
  // sorts are stable and have the same keys, so each plot stays with its track.
  plots.sort_by_int(plot => plot.leg_count)
  tracks.sort_by_int(predicted => predicted.legs.size)
  Scene { plots, fleet: Fleet.new(tracks, settings.look_ahead.float_seconds()), edges, settings }
}

spec fn stands_for(plot: Plot, vessel: Vessel, settings: Settings) -> Bool {
  plot.target.id == vessel.id
    and plot.target.is_stale == (settings.now - vessel.reported_at > settings.stale_after)
    and identical(plot.knots, vessel.speed)
    and (not plot.lies_still or vessel.speed == 0.0)
}

// The ids of the vessels whose positions are older than `stale_after`, in ascending order.
pub fn Scene.stale_ids(self) -> List<Int> {
  claim are_stale_ids(result, @plots) and result.is_sorted()

  var ids = List<Int>()
  for plot in @plots {
    if plot.target.is_stale { ids.push(plot.target.id) }
  }

  ids.sort()
  ids
}

// Every stale vessel's id is there, and no other.
spec fn are_stale_ids(ids: [Int], plots: [Plot]) -> Bool {
  (every plot in plots { not plot.target.is_stale or ids.has(plot.target.id) })
    and every id in ids {
      any plot in plots { plot.target.is_stale and plot.target.id == id }
    }
}

fn predict(vessel: Vessel, settings: Settings) -> (Plot, Track) {
  claim stands_for(result.0, vessel, settings)

  age = settings.now - vessel.reported_at
  orders = vessel.turns.map(turn => Order {
    time: (turn.starts_at - settings.now).float_seconds(),
    angle: helm_angle(turn.degrees),
    rate: helm_rate(turn.rate),
  })

  course = vessel.course.floor_mod(360.0).to_radians()
  motion = Motion {
    time: -age.float_seconds(),
    pose: Pose { position: vessel.position.vector(), heading: vec2(course.sin(), course.cos()) },
    speed: vessel.speed * meters_per_second_per_knot,
    swings: helm.swings(orders),
  }

  hull = Hull { half_length: vessel.length / 2.0, radius: vessel.beam / 2.0 }
  target = Target { id: vessel.id, is_stale: age > settings.stale_after }
  var predicted = Track.of_motion(hull, motion, settings.look_ahead.float_seconds())
  predicted.is_stale = target.is_stale
  lies_still = vessel.speed == 0.0 and predicted.angle_turned().to_degrees() < least_turn
  leg_count = predicted.legs.size
  (Plot { target, knots: vessel.speed, lies_still, swings: motion.swings, leg_count }, predicted)
}

fn helm_angle(degrees_to_starboard: F64) -> F64 { -degrees_to_starboard.to_radians() }

fn helm_rate(degrees_per_minute: F64) -> F64 { degrees_per_minute.to_radians() / 60.0 }

fn Point.vector(self) -> Vector { vec2(@east, @north) }

fn duration(seconds: F64) -> Duration {
  Duration.from_float_seconds(seconds) else panic("an approach is within the look-ahead period")
}
