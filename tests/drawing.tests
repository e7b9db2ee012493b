import harbor { Fan, Scene, Vessel }
import ./samples {
  banks, drawn_row, edge, no_change, northbound, now, oncoming, passage, settings, ship, stale,
}

test "a chart shows what blocks each trial, the suggestion and the stale vessels" {
  silent = Vessel { ..ship(3, 1000.0, 1732.0), reported_at: now - 5m }
  vessels = [northbound, ship(2, 0.0, 2000.0), silent]
  scene = Scene.new(vessels, [edge([(-600.0, 0.0), (-600.0, 5000.0)])], settings)
  fan = Fan {
    course_changes: [-20.0, 10.0, 30.0],
    speed_changes: [-20.0, 1.5],
    turn_rate: 60.0,
    acceleration: 4.0,
  }

  expect "{scene.chart(1, fan)}".lines() == [
    " +1.5 kn #x.?",
    "    0 kn #x@?",
    "-9.72 kn ....",
    "          ^0 deg",
    "@ suggested   . clear   x vessel   ? stale vessel   # edge",
    "Stale positions: 3",
  ]
}

test "a wide chart has a label on every tenth course" {
  chart = Scene.new([ship(1, 0.0, 0.0)], [], settings)
    .chart(1, Fan { turn_rate: 30.0, acceleration: 1.0 })
  expect drawn_row(chart, 1)
    == "     ^-60      ^-40      ^-20      ^0        ^+20      ^+40      ^+60 deg"
}

test "each turn-back time has a block, and only the suggestion is marked" {
  chart = passage(others: [stale(oncoming(2, -30.0, 2770.4))], edges: banks).chart(1, Fan {
    ..no_change,
    course_changes: [4.0, 6.0, 12.0, 30.0],
    turn_back_times: [60s, 120s],
  })

  expect chart.suggestion() is :clear_but_stale(best, [2])
    and best.course_change == 6.0
    and best.sidestep?.turn_back_in == 120s
  expect "{chart}".lines() == [
    "0 kn ?####",
    "     ^0 deg",
    "Turn back at 60 s",
    "0 kn -??.-",
    "     ^0 deg",
    "Turn back at 120 s",
    "0 kn -?@##",
    "     ^0 deg",
    "@ suggested   . clear   x vessel   ? stale vessel   # edge   - not tried",
    "Stale positions: 2",
  ]
}

test "a block has a row for each speed, even if nothing in it fits" {
  vessels = [northbound, ship(2, 0.0, 2000.0)]
  chart = Scene.new(vessels, [], settings).chart(1, Fan {
    course_changes: [-5.0, 10.0],
    speed_changes: [-5.0],
    turn_rate: 60.0,
    acceleration: 4.0,
    turn_back_times: [168h, 7.5s, 1us],
  })

  expect "{chart}".lines() == [
    " 0 kn @x.",
    "-5 kn ...",
    "       ^0 deg",
    "Turn back at 0.000001 s",
    " 0 kn ---",
    "-5 kn ---",
    "       ^0 deg",
    "Turn back at 7.5 s",
    " 0 kn x--",
    "-5 kn .--",
    "       ^0 deg",
    "Turn back at 604800 s",
    " 0 kn ---",
    "-5 kn ---",
    "       ^0 deg",
    "@ suggested   . clear   x vessel   ? stale vessel   # edge   - not tried",
  ]
}
