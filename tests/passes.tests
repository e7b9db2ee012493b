// Checks a reported pass against a true distance that's given to the nearest centimeter.

import harbor { Clearance, Hazard, Target, Trial, tolerance }
import ./samples { narrow_settings }

// README.md's limit for a ship that loses speed in a planned turn.
pub const most_stray = 0.25

pub fn fresh_vessel(id: Int) -> Hazard { :vessel(Target { id, is_stale: false }) }

pub fn stale_vessel(id: Int) -> Hazard { :vessel(Target { id, is_stale: true }) }

// `stray` is how far her path may be from the exact one.
pub fn expect_distance(found: Clearance?, meters: F64, stray: F64 = 0.0) {
  expect found is some(pass)
    and meters - stray - tolerance - 0.005 <= pass.distance <= meters + stray + 0.005
}

pub fn expect_pass(found: Clearance?, hazard: Hazard, meters: F64) {
  expect found?.hazard == hazard
  expect_distance(found, meters)
}

// Her nearest thing is this far off, and she's clear just if that keeps `narrow_settings`' margin.
pub fn expect_verdict(found: Trial?, meters: F64, stray: F64 = 0.0) {
  expect_distance(found?.nearest, meters, stray)
  expect found?.is_clear == (meters > narrow_settings.margin)
}
