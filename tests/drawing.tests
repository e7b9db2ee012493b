import harbor { Fan, Scene, Vessel }
import ./samples { cruising, edge, now, settings, ship }

test "a chart shows what blocks each trial, the suggestion and the stale vessels" {
  silent = Vessel { ..ship(3, 1000.0, 1732.0), reported_at: now - 5m }
  vessels = [ship(1, 0.0, 0.0, 0.0, cruising), ship(2, 0.0, 2000.0), silent]
  scene = Scene.new(vessels, [edge([(-600.0, 0.0), (-600.0, 5000.0)])], settings)
  fan = Fan {
    course_changes: [-20.0, 10.0, 30.0],
    speed_changes: [-20.0, 1.5],
    turn_rate: 60.0,
    acceleration: 4.0,
  }

  expect "{scene.chart(1, fan)}".lines() == [
    " +1.5 kn #x.?",
    "    0 kn #x@?",
    "-9.72 kn ....",
    "          ^0 deg",
    "@ suggested   . clear   x vessel   ? stale vessel   # edge",
    "Stale positions: 3",
  ]
}

test "a wide chart has a label on every tenth course" {
  chart = Scene.new([ship(1, 0.0, 0.0)], [], settings)
    .chart(1, Fan { turn_rate: 30.0, acceleration: 1.0 })
  expect "{chart}".lines()[1]
    == "     ^-60      ^-40      ^-20      ^0        ^+20      ^+40      ^+60 deg"
}
