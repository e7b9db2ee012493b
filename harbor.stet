// Predicts close passes among vessels, and tests a fan of maneuvers for one of them against the
// traffic and the channel's edges. Start by making a Scene.
//
// Distances are in meters, speeds in knots, and courses in degrees clockwise from north.

pub module

part inputs, encounters, maneuvers, suggestion, drawing

import parallel
import vectors { vec2 }
import ./geometry/fleet { Fleet }
import ./geometry/helm { Order }
import ./geometry/pairs { Closest, Pairs }
import ./geometry/solver { Approach, Approaches }
import ./geometry/track { Hull, Leg, Motion, Pose, Ramp, Segment, Track, Vector }
import ./geometry/trials { Hazards }
import ./ranking { Band, Pass, Ranking }

// A reported distance may be less than the true one by this many meters. It isn't more.
pub const tolerance = solver.tolerance

// How every answer names a vessel, so that none can leave out that her position is stale.
pub data Target { id: Int, is_stale: Bool }

// The traffic and the channel at one moment, checked and projected over the look-ahead period.
// The fleet has a track for each plot, in the same order.
pub type Scene { plots: List<Plot>, fleet: Fleet, edges: List<Edge>, settings: Settings }
  claim every i in 0..@plots.size {
    every j in 0..i { @plots[i].target.id != @plots[j].target.id }
  }

// The plan that a vessel's track came from.
data Plot { target: Target, knots: F64, orders: List<Order>, leg_count: Size }

const meters_per_second_per_knot = 1852.0 / 3600.0

// A margin has to be kept by a millimeter, which is far more than rounding can add to a distance.
// This also means that hulls that touch don't keep a margin of 0.
const rounding_allowance = 0.001

pub fn Scene.new(vessels: [Vessel], edges: [Edge], settings: Settings) -> Scene fails Problem {
  // The scene has just the vessels that it was given, each flagged exactly if her report is too
  // old.
  claim if succeeds {
    every vessel in vessels {
      any plot in result.plots { stands_for(plot.target, vessel, settings) }
    }
  }

  claim if succeeds {
    every plot in result.plots {
      any vessel in vessels { stands_for(plot.target, vessel, settings) }
    }
  }

  claim if succeeds {
    result.plots.size == vessels.size and identical(result.settings, settings)
  }

  settings.validate()
  for index, edge in edges { edge.validate(index) }
  var plots = List<Plot>(), tracks = List<Track>(), ids = Set<Int>()
  for vessel in vessels {
    vessel.validate(settings.now)
    if ids.has(vessel.id) { fail :duplicate_id(vessel.id) }
    ids.add(vessel.id)
    (plot, predicted) = predict(vessel, settings)
    plots.push(plot)
    tracks.push(predicted)
  }

  // Steady tracks come first, since their pairs have a closed form. Both sorts are stable.
  plots.sort_by_int(plot => plot.leg_count)
  tracks.sort_by_int(predicted => predicted.legs.size)
  Scene { plots, fleet: Fleet.new(tracks, settings.look_ahead.float_seconds()), edges, settings }
}

spec fn stands_for(target: Target, vessel: Vessel, settings: Settings) -> Bool {
  target.id == vessel.id
    and target.is_stale == (settings.now - vessel.reported_at > settings.stale_after)
}

// The ids of the vessels whose positions are older than `stale_after`, in ascending order.
pub fn Scene.stale_ids(self) -> List<Int> {
  claim every plot in @plots {
    if plot.target.is_stale { result.has(plot.target.id) }
  }

  var ids = List<Int>()
  for plot in @plots {
    if plot.target.is_stale { ids.push(plot.target.id) }
  }

  ids.sort()
  ids
}

fn predict(vessel: Vessel, settings: Settings) -> (Plot, Track) {
  age = settings.now - vessel.reported_at
  orders = vessel.turns.map(turn => {
    helm_order((turn.starts_at - settings.now).float_seconds(), turn.degrees, turn.rate)
  })

  course = vessel.course.floor_mod(360.0).to_radians()
  motion = Motion {
    time: -age.float_seconds(),
    pose: Pose { position: vessel.position.vector(), heading: vec2(course.sin(), course.cos()) },
    speed: vessel.speed * meters_per_second_per_knot,
    swings: helm.swings(orders),
  }

  hull = Hull { half_length: vessel.length / 2.0, radius: vessel.beam / 2.0 }
  predicted = Track.of_motion(hull, motion, settings.look_ahead.float_seconds())
  target = Target { id: vessel.id, is_stale: age > settings.stale_after }
  (Plot { target, knots: vessel.speed, orders, leg_count: predicted.legs.size }, predicted)
}

fn helm_order(time: F64, degrees_to_starboard: F64, degrees_per_minute: F64) -> Order {
  Order {
    time,
    angle: -degrees_to_starboard.to_radians(),
    rate: degrees_per_minute.to_radians() / 60.0,
  }
}

fn Point.vector(self) -> Vector { vec2(@east, @north) }

fn Settings.keeps_margin(self, distance: F64) -> Bool {
  claim if result { distance >= @margin }

  distance - @margin >= rounding_allowance
}

fn duration(seconds: F64) -> Duration {
  Duration.from_float_seconds(seconds) else panic("an approach is within the look-ahead period")
}
