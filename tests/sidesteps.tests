// Sidesteps. The distances and offsets are the owner's, to the nearest centimeter.

import harbor { Chart, Fan, Settings, Trial, Turn, tolerance }
import ./passes { expect_verdict, fresh_vessel, most_stray }
import ./samples { banks, edge, full_fan, narrow_settings, now, oncoming, passage, trial }

const meeting_ship = oncoming(2, -30.0, 2400.0)

fn until(times: [Duration]) -> Fan { Fan { ..full_fan, turn_back_times: times } }

fn sidestep(chart: Chart, degrees: F64, time: Duration, knots: F64 = 0.0) -> Trial? {
  chart.sidesteps().first_where(tried => {
    tried.sidestep?.turn_back_in == time
      and (tried.course_change, tried.speed_change) == (degrees, knots)
  })
}

fn expect_back(found: Trial?, time: Duration, offset: F64) {
  expect found?.sidestep is some(step)
    and step.back_on_course_in == time
    and step.offset.is_near(offset, 0.005)
}

test "in a channel she moves over and straightens up, where a lasting change has her slow down" {
  meeting = passage(others: [meeting_ship], edges: banks)
  lasting = meeting.chart(1, full_fan)
  expect lasting.suggestion() == :clear(trial(lasting, 4.0, -9.0))
  expect lasting.sidesteps().is_empty()

  found = meeting.chart(1, until([60s, 120s]))
  expect found.trials == lasting.trials + found.sidesteps()
  expect found.suggestion() is :clear(best) and sidestep(found, 6.0, 120s) == best
  expect_back(sidestep(found, 6.0, 120s), 134.4s, 77.44)
  expect_verdict(sidestep(found, 6.0, 120s), 75.44)
  expect_verdict(sidestep(found, 10.0, 60s), 62.38)
  expect_verdict(sidestep(found, 4.0, 120s), 49.68)
  expect_verdict(sidestep(found, 12.0, 120s), 23.97)
  expect sidestep(found, 4.0, 120s)?.nearest?.hazard == fresh_vessel(2)
  expect sidestep(found, 12.0, 120s)?.nearest?.hazard == :edge(1)
}

test "a tie goes to the earliest turn-back time that's clear, with the lasting trial last" {
  meeting = passage(others: [meeting_ship])
  found = meeting.chart(1, until([240s, 180s, 60s, 180s]))
  lasting = trial(found, 4.0, 0.0)
  expect_verdict(lasting, 72.69)
  for (time, meters) in [(240s, 72.69), (180s, 75.21), (60s, 23.84)] {
    expect_verdict(sidestep(found, 4.0, time), meters)
    expect sidestep(found, 4.0, time)?.change_size == 4.0
  }

  expect found.suggestion() is :clear(best)
    and sidestep(found, 4.0, 180s) == best
    and found.trials.count(tried => tried == best) == 1
  for time in [60s, 595s] {
    expect meeting.chart(1, until([time])).suggestion() == :clear(lasting)
  }
}

test "a lasting change to starboard still wins a tie with a sidestep to port" {
  // The second buoy is where a sidestep to starboard would leave her.
  buoys = [edge([(0.0, 2000.0)]), edge([(80.0, 3500.0)])]
  fan = Fan { ..until([120s]), course_changes: [-6.0, 6.0], speed_changes: [] }
  found = passage(edges: buoys).chart(1, fan)
  expect sidestep(found, -6.0, 120s)?.is_clear == true
  expect found.suggestion() == :clear(trial(found, 6.0, 0.0))
}

test "a chart has just the sidesteps that fit, in order" {
  found = passage().chart(1, until([600s, 24s, 576s, 60s, 24s]))
  expect found.turn_back_times == [24s, 60s, 576s, 600s]
  var expected = List<(Duration?, F64, F64)>()
  for (time, most) in [(24s, 10), (60s, 24), (576s, 10)] {
    for knots in -10..=0 {
      for degrees in -most..=most by 2 {
        if degrees != 0 { expected.push((time, F64(knots), F64(degrees))) }
      }
    }
  }

  expect found.trials.size == 671 + 484
  expect expected == found.sidesteps().map(tried => {
    (tried.sidestep?.turn_back_in, tried.speed_change, tried.course_change)
  })

  expect found.trials.all(tried => tried.is_clear and tried.nearest is none)
  expect found.suggestion() is :clear(best) and best.change_size == 0.0 and best.sidestep is none
}

test "a turn-back time has to be more than 0, and at most a week" {
  alone = passage()
  for time in [0s, -1s, 168h + 1us, 168h + 1s] {
    expect alone.chart(1, until([60s, time])) fails :bad_fan(_)
  }

  expect alone.chart(1, until([1us, 168h])).sidesteps().is_empty()
}

test "exactly on time fits, and a microsecond late doesn't" {
  degrees = each(1..=60)
  time = 2.4s * degrees
  fan = Fan {
    ..until([time - 1us, time, time + 1us]),
    course_changes: [F64(degrees)],
    speed_changes: [],
  }

  expect passage(chosen: Settings { ..narrow_settings, look_ahead: time * 2 })
        .chart(1, fan)
        .sidesteps()
      is [only]
    and only.sidestep?.turn_back_in == time
    and only.sidestep?.back_on_course_in == time * 2
}

test "a turn that ends just as a bend starts doesn't wait for it" {
  degrees = each(1..=60)
  time = 2.4s * degrees
  fan = Fan { ..until([time + 1s]), course_changes: [F64(degrees)], speed_changes: [] }
  for (ends_in, side) in [(time, 1.0), (time * 2 + 1s, -1.0)] {
    bend = Turn { starts_at: now + ends_in, degrees: 360.0 * side, rate: 25.0 }
    expect passage([bend]).chart(1, fan).sidesteps() is [only]
      and only.sidestep?.back_on_course_in == time * 2 + 1s
    sooner = Turn { ..bend, starts_at: bend.starts_at - 1us }
    expect passage([sooner]).chart(1, fan).sidesteps().is_empty()
  }
}

test "turning out and turning back both share her rate with a bend" {
  bend = Turn { starts_at: now, degrees: 60.0, rate: 5.0 }
  found = passage([bend], edges: [edge([(300.0, 1000.0)])]).chart(1, until([27s, 60s]))
  expect_back(sidestep(found, 10.0, 60s), 84s, 61.31)
  expect_verdict(sidestep(found, 10.0, 60s), 98.27)
  expect_back(sidestep(found, -10.0, 60s), 90s, -67.08)
  expect_verdict(sidestep(found, -10.0, 60s), 224.67)
  expect sidestep(found, -10.0, 27s)?.sidestep?.back_on_course_in == 57s
  expect sidestep(found, 10.0, 27s) is none
}

test "turning back waits for a bend that leaves it nothing, and may then be too late" {
  bend = Turn { starts_at: now + 50s, degrees: -60.0, rate: 30.0 }
  found = passage([bend], edges: [edge([(-600.0, 1300.0)])]).chart(1, until([60s]))
  expect_back(sidestep(found, 10.0, 60s), 194s, 131.53)
  expect_verdict(sidestep(found, 10.0, 60s), 57.29)
  expect_back(sidestep(found, -10.0, 60s), 84s, -63.40)
  expect_verdict(sidestep(found, -10.0, 60s), 227.21)
  brief =
    passage([bend], chosen: Settings { ..narrow_settings, look_ahead: 3m }).chart(1, until([60s]))
  expect sidestep(brief, 10.0, 60s) is none and sidestep(brief, -10.0, 60s) is not none
}

test "a ship that slows down in a bend turns back, even if she has stopped" {
  bend = Turn { starts_at: now, degrees: 90.0, rate: 15.0 }
  fan = Fan { ..until([120s, 500s]), speed_changes: [-6.0, -12.0] }
  found = passage([bend], edges: [edge([(700.0, 950.0)])]).chart(1, fan)
  for (knots, degrees, time, back, offset, meters) in [
    (-6.0, 10.0, 120s, 144s, 91.27, 130.13),
    (-6.0, -10.0, 120s, 161.7s, -107.36, 294.36),
    (-12.0, -10.0, 500s, 524s, -196.59, 402.32),
  ] {
    tried = sidestep(found, degrees, time, knots)
    expect_verdict(tried, meters, most_stray)
    expect tried?.sidestep is some(step)
      and (step.back_on_course_in - back).abs() <= 0.5s
      and step.offset.is_near(offset, 0.5)
  }
}

test "the offset is from where the speed change alone would have her" {
  bend = Turn { starts_at: now + 60s, degrees: 90.0, rate: 15.0 }
  fan = Fan { ..until([120s]), speed_changes: [3.0] }
  tried = sidestep(passage([bend], edges: [edge([(700.0, 950.0)])]).chart(1, fan), -10.0, 120s, 3.0)
  expect_back(tried, 180s, -152.27)
  expect_verdict(tried, 677.96)
}

test "each sidestep of a wide fan is the same as it is in a fan of its own" {
  open = passage(edges: [edge([(4500.0, 0.0)])])
  wide = Fan {
    ..until([200s]),
    course_changes: List.filled_by(181, i => F64(i - 90)),
    speed_changes: [],
  }

  found = open.chart(1, wide).sidesteps()
  expect found.size == 166
  for i in [0, 63, 64, 127, 128, 165] {
    expect open.chart(1, Fan { ..wide, course_changes: [found[i].course_change] }).sidesteps()
        is [only]
      and only.sidestep == found[i].sidestep
      and (only.nearest, found[i].nearest) is (some(expected), some(nearest))
      and nearest.distance.is_near(expected.distance, tolerance)
  }
}
