// All the tracks of a scene, with their sketches.

import vectors { vec2 }
import cpu/simd512
import ./scratch { with_room }
import ./sketch { Block, Grid, Interval, Sketch, marks }
import ./track { Path, Track, Vector }

pub type Fleet {
  pub readonly grid: Grid,
  pub readonly tracks: List<Track>,
  pub readonly sketches: List<Sketch>,
  pub readonly blocks: List<Block>,
} where sketches.size == tracks.size, tracks.size <= blocks.size * marks
  claim every i, drawn in @sketches { drawn.is_of(@tracks[i]) }

// Sketches are sharpest near their origin. This far from it, they're blurred by about 10 cm.
const sharp_range = 1e5

pub fn Fleet.new(take tracks: List<Track>, horizon: F64) -> Fleet {
  claim result.tracks.size == old tracks.size

  grid = Grid { origin: middle(tracks), horizon }
  Fleet.on_grid(tracks, grid)
}

// The same tracks, sketched around the one at `own`, or none if she's near the origin already. She
// may not be if most reports are stray, and a search from her would then rule out next to nothing.
pub fn Fleet.centered_on(self, own: Size) -> Fleet? {
  proved require own < @tracks.size
  claim if result is some(centered) { centered.tracks.size == @tracks.size }

  origin = @tracks[own].legs[0].pose.position
  if (origin - @grid.origin).length() <= sharp_range { return none }
  Fleet.on_grid(@tracks, Grid { ..@grid, origin })
}

simd fn Fleet.on_grid(take tracks: List<Track>, grid: Grid) -> Fleet {
  claim result.tracks.size == old tracks.size

  simd512.enable()
  var sketches = with_room<Sketch>(tracks.size)
  for track in tracks { sketches.push(Sketch.new(track, grid)) }

  var blocks = List.filled(tracks.size.ceil_div(marks), Block {})
  for i, drawn in sketches { blocks[i / marks].put(i % marks, drawn) }
  Fleet { grid, tracks, sketches, blocks }
}

// A track from the start of a window on.
pub inline fn Fleet.path(self, index: Size, window: Interval) -> Path {
  proved require index < @tracks.size

  whole = @tracks[index]
  Path { hull: whole.hull, legs: whole.legs[@sketches[index].first_legs[window]..] }
}

// The median of the positions, which stays among the traffic so long as most reports are.
fn middle(tracks: [Track]) -> Vector {
  if tracks.is_empty() { return vec2(0.0, 0.0) }
  var x = tracks.map(track => track.legs[0].pose.position.x)
  var y = tracks.map(track => track.legs[0].pose.position.y)
  x.sort()
  y.sort()
  vec2(x[x.size / 2], y[y.size / 2])
}
