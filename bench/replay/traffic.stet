// A busy port: a winding channel, and what its traffic reports at each second of a passage.

import harbor { Edge, Point, Settings, Turn, Vessel }
import random { Rng }

// The ship that's under review.
pub const own_id = 0

const opening = Moment.from_seconds(1_800_000_000)
const knot = 1852.0 / 3600.0
const half_width = 400.0

// The channel is a chain of reaches, each of which is a straight and then a bend. These are the
// bends, in degrees to starboard for an inbound ship.
const bends = [
  24.0, 18.0, -30.0, -26.0, -14.0, 32.0, 20.0, -16.0, 28.0, -35.0, -22.0, 15.0, -19.0, 27.0, 21.0,
]

const straight = 550.0
const bend = 450.0
const reach = straight + bend
const channel_length = reach * F64(bends.size)

type Role = moored | inbound | outbound | crossing

// At the opening she's `along` meters up the channel, and `across` to starboard of its middle. She
// reports every `period` seconds.
data Member {
  role: Role,
  along: F64,
  across: F64,
  knots: F64,
  length: F64,
  skew: F64 = 0.0,
  period: Int,
}

// A point in the middle of the channel, and the inbound course there.
data Station { position: Point, course: F64 }

pub type Port { members: List<Member>, reach_starts: List<Station> }

// A third of the vessels are moored, half follow the channel, and the rest cross it.
pub fn Port.new(count: Size, seed: Int) -> Port {
  var station = Station { position: Point { east: 590_000.0, north: 5_750_000.0 }, course: 70.0 }
  var reach_starts = List<Station>()
  for degrees in bends {
    reach_starts.push(station)
    station = station.after(reach, degrees)
  }

  var rng = random.new(seed)
  Port { members: List.filled_by(count, id => Member.new(edit rng, id)), reach_starts }
}

pub fn settings(second: Int) -> Settings {
  Settings { now: opening + 1s * second, look_ahead: 15m, margin: 50.0 }
}

pub fn Port.edges(self, segments: Size = 500) -> List<Edge> {
  [-half_width, half_width].map(across => Edge {
    points: List.filled_by(segments + 1, i => {
      @station(channel_length * F64(i) / F64(segments)).abeam(across)
    }),
  })
}

// Each vessel's latest report.
pub fn Port.vessels(self, second: Int) -> List<Vessel> {
  List.filled_by(@members.size, id => @report(id, second - @report_age(id, second)))
}

// Brings the last second's reports up to this one.
pub fn Port.update(self, edit vessels: [Vessel], second: Int) {
  for id in 0..vessels.size {
    if @report_age(id, second) == 0 { vessels[id] = @report(id, second) }
  }
}

fn Port.report_age(self, id: Int, second: Int) -> Int { (second + 37 * id) % @members[id].period }

fn Member.new(edit rng: Rng, id: Int) -> Member {
  if id == own_id {
    return Member {
      role: :inbound,
      along: 500.0,
      across: 20.0,
      knots: 12.0,
      length: 290.0,
      period: 2,
    }
  }

  side = if rng.chance(0.5) { 1.0 } else { -1.0 }
  ship = Member {
    role: if side > 0.0 { :inbound } else { :outbound },
    along: channel_length * rng.float(),
    across: side * (110.0 + 230.0 * rng.float()),
    knots: 7.0 + 8.0 * rng.float(),
    length: 15.0 + 300.0 * rng.float().powi(2),
    period: if rng.chance(0.1) { 180 } else { rng.between(2, 30) },
  }

  (spread, skew) = (rng.float(), 2.0 * rng.float() - 1.0)
  match id % 6 {
    1 | 4 => {
      across = side * (430.0 + 300.0 * spread)
      Member { ..ship, role: :moored, across, knots: 0.0, skew: 10.0 * skew, period: 180 }
    }
    5 => Member {
      ..ship,
      role: :crossing,
      across: 3000.0 * rng.float(),
      length: 15.0 + 25.0 * spread,
      skew: side * 90.0 + 30.0 * skew,
    }
    else => ship
  }
}

// A vessel that leaves the port comes back in on the far side.
fn Port.report(self, id: Int, second: Int) -> Vessel {
  member = @members[id]
  reported_at = opening + 1s * second
  run = member.knots * knot * F64(second)
  along = match member.role {
    :inbound => (member.along + run).floor_mod(channel_length)
    :outbound => (member.along - run).floor_mod(channel_length)
    :moored | :crossing => member.along
  }

  station = @station(along)
  course = station.course + if member.role is :outbound { 180.0 } else { member.skew }
  Vessel {
    id,
    position: if member.role is :crossing {
      ahead(station.position, course, (member.across + run).floor_mod(3000.0) - 2000.0)
    } else {
      station.abeam(member.across)
    },
    reported_at,
    course,
    speed: member.knots,
    length: member.length,
    beam: member.length / 6.5,
    turns: if member.role is :inbound | :outbound { member.plan(along, reported_at) } else { [] },
  }
}

// Her next six bends, or as many as are left, which makes about five.
fn Member.plan(self, along: F64, reported_at: Moment) -> List<Turn> {
  direction = if @role is :inbound { 1 } else { -1 }
  speed = @knots * knot
  var turns = List<Turn>(), index = reach_at(along)
  while turns.size < 6 and bends.get(index) is some(degrees) {
    entrance = F64(index) * reach + if @role is :inbound { straight } else { reach }
    to_go = (entrance - along) * F64(direction)
    index += direction
    if to_go <= -bend { continue }
    wait = Duration.from_float_seconds(to_go / speed) else panic("she's under way")
    turns.push(Turn {
      starts_at: reported_at + wait,
      degrees: degrees * F64(direction),
      rate: degrees.abs() * speed / bend * 60.0,
    })
  }

  turns
}

fn reach_at(along: F64) -> Int { (along / reach).floor().to_int_clamped(0, bends.size - 1) }

fn Port.station(self, along: F64) -> Station {
  index = reach_at(along)
  @reach_starts[index].after(along - F64(index) * reach, bends[index])
}

// The station that's `meters` into a reach which starts here, and bends by `degrees`.
fn Station.after(self, meters: F64, degrees: F64) -> Station {
  turned = degrees * max(meters - straight, 0.0) / bend
  chord = 2.0 * bend / degrees.to_radians() * (turned / 2.0).to_radians().sin()
  entrance = ahead(@position, @course, min(meters, straight))
  Station { position: ahead(entrance, @course + turned / 2.0, chord), course: @course + turned }
}

fn Station.abeam(self, meters: F64) -> Point { ahead(@position, @course + 90.0, meters) }

fn ahead(from: Point, course: F64, meters: F64) -> Point {
  angle = course.to_radians()
  Point { east: from.east + meters * angle.sin(), north: from.north + meters * angle.cos() }
}
